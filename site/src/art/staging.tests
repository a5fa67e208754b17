import ../rules/evening { EveningNumber }
import ../rules/helpers { run_to }

test "in the tableau, just the witnesses are drawn between the walls" (
  number: EveningNumber,
  wait: u8,
) {
  var evening = Evening(number)
  run_to(edit evening, Int(wait) * 4)
  evening.throw_off_cloak()
  for i, at in marks(evening) {
    expect (west_wall < at.x < east_wall) == evening.staff[i].sees_king()
  }
}

test "a crowd on one side of the King stays inside the hall" {
  var evening = Evening(21)
  run_to(edit evening, 48)
  evening.throw_off_cloak()
  drawn_inside = marks(evening).count(at => west_wall < at.x < east_wall)
  expect drawn_inside == evening.staff.count(servant => servant.sees_king())
}
