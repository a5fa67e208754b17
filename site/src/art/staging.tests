import ../rules/clock { Tick }
import ../rules/clues { Clue }
import ../rules/evening { EveningNumber }
import ../rules/helpers { played }

test "in the tableau, just the witnesses are drawn between the walls" (
  number: EveningNumber,
  wait: u8,
) {
  evening = played(:ordinary(number), [], Int(wait) * 4)
  for i, at in marks(evening) {
    expect (west_wall < at.x < east_wall) == evening.staff[i].sees_king()
  }
}

test "a crowd on one side of the King stays inside the hall" {
  evening = played(:ordinary(21), [], 48)
  drawn_inside = marks(evening).count(at => west_wall < at.x < east_wall)
  expect drawn_inside == evening.staff.count(servant => servant.sees_king())
}

// The frame runs from 356 to 1044, and a figure reaches 66 behind its feet. scene.tests measures
// the drawings themselves.
fn expect_room_for_everyone(ending: Evening) {
  in_view = marks(ending).filter(at => west_wall < at.x < east_wall)
  expect in_view.size == ending.staff.count(servant => servant.sees_king())
  for i, at in in_view {
    expect 356 + 66 <= at.x <= 1044 - 66
    expect at.is_upstairs() or (at.x - 700).abs() >= 116

    // A head is 44 wide.
    for other in in_view[..i] { expect other.y != at.y or (other.x - at.x).abs() >= 44 }
  }
}

test "every ending has everyone in view inside the frame, and clear of the King and each other" (
  number: EveningNumber,
  ploy: Clue,
  ploy_at: Tick,
) {
  var evening = Evening(number)
  while not evening.is_over() {
    var revealed = copy evening
    revealed.throw_off_cloak()
    expect_room_for_everyone(revealed)
    if evening.now == ploy_at { evening.try_ploy(ploy) }
    evening.tick()
  }

  expect_room_for_everyone(evening)
}
