// Everything that the staff can do to the King, and whose doing each one is.
import ./cast { Who }
import ./inn { Room }

// A slight in the hall or the gallery is done to his face, and any other behind his back.
pub table Slight  | owner: Who | points: Int | room: Room {
  drain           | :innkeeper | 10          | :hall
  chair_rent      | :innkeeper | 10          | :hall
  your_sort       | :innkeeper | 20          | :hall
  spoons          | :innkeeper | 30          | :hall
  flogging        | :innkeeper | 30          | :hall
  horse           | :innkeeper | 30          | :parlor
  sniff           | :landlady  | 10          | :hall
  elbows          | :landlady  | 10          | :hall
  mother          | :landlady  | 30          | :hall
  pigsty          | :landlady  | 20          | :hall
  eyesore         | :landlady  | 20          | :gallery
  bed             | :landlady  | 30          | :bedchamber
  dishwater       | :cook      | 20          | :kitchen
  dog_first       | :cook      | 30          | :kitchen
  sock            | :cook      | 30          | :kitchen
  ladle           | :cook      | 30          | :hall
  palate          | :cook      | 20          | :hall
  turnip          | :cook      | 20          | :hall
  not_my_table    | :barmaid   | 10          | :hall
  thumb           | :barmaid   | 20          | :hall
  grandpa         | :barmaid   | 10          | :hall
  lap             | :barmaid   | 30          | :hall
  dregs           | :barmaid   | 20          | :kitchen
  soup_given_away | :barmaid   | 30          | :parlor
  mop             | :potboy    | 10          | :hall
  beard           | :potboy    | 20          | :hall
  bread           | :potboy    | 10          | :hall
  pea             | :potboy    | 20          | :gallery
  nose            | :potboy    | 20          | :hall
  spit_polish     | :potboy    | 10          | :kitchen
  ballad          | :minstrel  | 20          | :hall
  hush_money      | :minstrel  | 10          | :hall
  rhyme           | :minstrel  | 20          | :hall
  ear             | :minstrel  | 10          | :hall
  king_song       | :minstrel  | 30          | :gallery
  impression      | :minstrel  | 20          | :parlor
  rug             | :maid      | 10          | :gallery
  chamber_pot     | :maid      | 30          | :gallery
  dusted          | :maid      | 10          | :hall
  laundry         | :maid      | 20          | :hall
  fleas           | :maid      | 20          | :hall
  luggage         | :maid      | 20          | :loft
}

claim every slight: Slight { 10 <= slight.points <= 30 }
