import ./clues { Clue }
import ./evening { Evening }
import ./grudges { Occasion }

pub fn run_to(edit evening: Evening, tick: Int) {
  while evening.now < tick and not evening.is_over() { evening.tick() }
}

// Tries each ploy in turn at its tick, and throws off the cloak at the last, if the inn is still
// open.
pub fn played(occasion: Occasion, ploys: [(Clue, Int)], ends_at: Int) -> Evening {
  var evening = Evening.of(occasion)
  for (ploy, at) in ploys {
    run_to(edit evening, at)
    evening.try_ploy(ploy)
  }

  run_to(edit evening, ends_at)
  evening.throw_off_cloak()
  evening
}
