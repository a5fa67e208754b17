import ../rules/helpers { played }

expect epithet(149) == "the Faintly Peeved" and epithet(600) == "the Magnificently Petty"

test "a reveal to an empty hall is an anticlimax" {
  evening = played(:ordinary(8), [], 10)
  expect headline(evening) == "Osric the Anticlimactic"
  expect summary(evening, evening)
    == "At 7:02 the cloak came off, and not one of the staff was there to see it."
  expect summary(evening, played(:ordinary(8), [], 11))
    == "At 7:02 the cloak would have come off, and not one of the staff would have been there to see it."
}
