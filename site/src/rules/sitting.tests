import ./evening { EveningNumber }

fn after(take sitting: Sitting, ticks: Int) -> Sitting {
  for _ in 0..ticks { sitting.tick() }
  sitting
}

fn begun(number: EveningNumber) -> Sitting {
  var sitting = Sitting(:ordinary(1))
  sitting.begin(:ordinary(number))
  sitting
}

test "no move counts until the player has asked for a table and is seated" {
  var sitting = after(Sitting(:ordinary(3)), 10)
  sitting.set_paused(true)
  expect sitting.evening.now == 0 and not sitting.is_paused

  sitting = after(begun(3), 3)
  sitting.try_ploy(:soup)
  sitting.throw_off_cloak()
  expect not sitting.evening.has_tried(:soup) and not sitting.evening.is_revealed

  sitting.tick()
  sitting.try_ploy(:soup)
  sitting.throw_off_cloak()
  expect sitting.evening.has_tried(:soup) and sitting.evening.is_revealed
}

test "another evening can begin only once this one is over, and isn't left paused" {
  var sitting = after(begun(3), 50)
  sitting.begin(:ordinary(8))
  expect (sitting.evening.number, sitting.evening.now) == (3, 50)

  sitting.set_paused(true)
  sitting.throw_off_cloak()
  sitting.begin(:ordinary(8))
  sitting.tick()
  expect (sitting.evening.number, sitting.evening.now) == (8, 1)
}

test "a grudge can be chosen only when no evening is under way, and then waits" {
  var sitting = after(begun(3), 50)
  sitting.choose(:grudge(:horse))
  expect sitting.is_under_way() and sitting.evening.occasion() == :ordinary(3)

  sitting.set_paused(true)
  sitting.throw_off_cloak()
  sitting.choose(:grudge(:horse))
  sitting.tick()
  expect sitting.evening.occasion() == :grudge(:horse) and sitting.evening.now == 0
  expect not sitting.has_begun and not sitting.is_paused
}
