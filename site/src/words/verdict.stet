// What history makes of the evening.
import ../rules/clock
import ../rules/evening { Evening }
import ../rules/tableau

table epithet(score: Size) -> Str {
  0         => "the Unnoticed"
  1..=149   => "the Hasty"
  150..=299 => "the Mildly Put Out"
  300..=449 => "the Not Amused"
  450..=599 => "the Terrible"
  else      => "the Magnificently Petty"
}

pub fn headline(evening: Evening) -> Text {
  if not evening.is_revealed { return "Osric the Thrown Out" }
  score = tableau.score(evening)
  is_late = evening.staff.count(servant => servant.has_guessed()) > evening.staff.size / 2
  if is_late and score < 150 { "Osric the Tardy" } else { "Osric {epithet(max(score, 0))}" }
}

pub fn summary(evening: Evening) -> Text {
  if not evening.is_revealed {
    return "Midnight struck with the cloak still on, and nobody ever saw the crown."
  }

  captions = tableau.captions(evening)
  witnesses = captions.count(caption => caption.saw_crown)
  caught = captions.count(caption => caption.caught_at is not none)
  opening = "At {clock.time_of_day(evening.now)} the cloak came off"
  if witnesses == 0 {
    return "{opening}, and not one of the staff was there to see it."
  }

  ending = if caught == 0 { "" } else { ", {caught} of them mid-insult" }
  "{opening} before {witnesses} of the {captions.size} staff{ending}."
}
