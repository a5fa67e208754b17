// The work that keeps the staff bustling between slights.
import ./cast { Who }
import ./inn { Along, Room }

// `along` is where in its room a chore is done.
pub table Chore | room: Room  | along: Along {
  stir_pot      | :kitchen    | 170
  fetch_dishes  | :kitchen    | 250
  tend_bar      | :hall       | 385
  feed_fire     | :hall       | 900
  flatter_duke  | :parlor     | 1015
  serve_duchess | :parlor     | 1238
  pamper_bishop | :bedchamber | 1040
  warm_bed      | :bedchamber | 1235
  loiter        | :gallery    | 470
  fold_linen    | :loft       | 210
}

pub table chores_of(who: Who) -> List<Chore> {
  :innkeeper => [:flatter_duke, :serve_duchess, :tend_bar, :pamper_bishop]
  :landlady  => [:pamper_bishop, :warm_bed, :serve_duchess, :fold_linen]
  :cook      => [:stir_pot, :fetch_dishes, :stir_pot, :serve_duchess]
  :barmaid   => [:fetch_dishes, :flatter_duke, :serve_duchess, :tend_bar]
  :potboy    => [:fetch_dishes, :stir_pot, :feed_fire, :fold_linen]
  :minstrel  => [:flatter_duke, :serve_duchess, :pamper_bishop, :loiter]
  :maid      => [:fold_linen, :warm_bed, :pamper_bishop, :fetch_dishes]
}
