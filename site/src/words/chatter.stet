// Everything that's said, apart from the slights.
import ../rules/cast { Who }
import ../rules/chores { Chore }
import ../rules/clues { Clue }

pub table giveaway(clue: Clue) -> Str {
  :soup     => "We desire SOUP! Er, I do."
  :coin     => "(drops a gold coin with his own face on it)"
  :anthem   => "God save our gracious me…"
  :ring     => "(his signet ring glints)"
  :ermine   => "(a hem of ermine shows)"
  :clink    => "(something gold slips under his hood)"
  :wave     => "(waves, regally, from habit)"
  :portrait => "(looks just like the portrait)"
}

pub table rumor(clue: Clue) -> Str {
  :soup     => "Psst! He calls himself “we.”"
  :coin     => "Psst! His face is on the money."
  :anthem   => "Psst! He sings “God save me.”"
  :ring     => "Psst! He's got a signet ring."
  :ermine   => "Psst! That's ermine under there."
  :clink    => "Psst! There's gold in his hood."
  :wave     => "Psst! Have you seen him wave?"
  :portrait => "Psst! He's just like the portrait."
}

pub table flattery(chore: Chore) -> Str? {
  :flatter_duke  => "So witty, Your Grace!"
  :serve_duchess => "More goose, my lady?"
  :pamper_bishop => "More bubbles, Bishop?"
  :warm_bed      => "A ninth pillow, Bishop?"
  else           => none
}

pub table realization(who: Who) -> Str {
  :innkeeper => "Oh, my license."
  :landlady  => "My smelling salts!"
  :cook      => "Oh, crumbs."
  :barmaid   => "Oh no. Oh no no."
  :potboy    => "I'm too young to hang!"
  :minstrel  => "Alas. Also, alack."
  :maid      => "It's HIM."
}
