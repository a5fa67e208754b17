// A way to win each grudge in gold. These were found by trying each ploy at every tick, and
// hints.tests follows them in every way that they allow.
import ./clock { Tick, tick_at }
import ./clues { Clue }
import ./grudges { Grudge }

// The stretch is made of whole minutes on the clock.
pub type Hint = no_ploy | try_ploy(ploy: Clue, from: Tick, minutes: Int)

pub table hint_for(grudge: Grudge) -> Hint {
  :horse          => :no_ploy
  :soup_at_once   => :try_ploy(:soup, tick_at(8, 12), 4)
  :red_handed     => :try_ploy(:anthem, tick_at(9, 41), 3)
  :spare_the_boy  => :try_ploy(:coin, tick_at(9, 46), 3)
  :none_the_wiser => :try_ploy(:coin, tick_at(10, 38), 4)
  :too_late       => :try_ploy(:soup, tick_at(10, 40), 4)
  :full_house     => :try_ploy(:coin, tick_at(10, 16), 4)
}

// A hint names a ploy that's allowed, and at least three minutes while the inn is open.
claim every grudge: Grudge {
  if hint_for(grudge) is :try_ploy(ploy, from, minutes) {
    ploy.is_ploy and grudge.allows(ploy) and minutes >= 3 and from + 4 * minutes <= grudge.closes_at
  }
}
