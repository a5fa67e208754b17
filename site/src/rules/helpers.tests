import ./evening { Evening }

pub fn run_to(edit evening: Evening, tick: Int) {
  while evening.now < tick and not evening.is_over() { evening.tick() }
}
