// What history makes of the evening.
import ../rules/clock
import ../rules/evening { Evening }
import ../rules/tableau
import ./account

table epithet(score: Int) -> Str {
  1..=149    => "the Faintly Peeved"
  150..=299  => "the Rather Put Out"
  300..=449  => "the Not Amused"
  450..=599  => "the Terrible"
  600..=9999 => "the Magnificently Petty"
  else       => "the Anticlimactic"
}

pub fn headline(evening: Evening) -> Text {
  "Osric {if evening.is_revealed { epithet(tableau.score(evening)) } else { "the Forever Incognito" }}"
}

pub fn summary(shown: Evening, played: Evening) -> Text {
  if shown.is_revealed { return account.of_reveal(shown, played) }
  closing = if shown.now == clock.midnight {
    "Midnight struck"
  } else {
    "The inn closed at {clock.time_of_day(shown.now)}"
  }

  "{closing} with the cloak still on, and nobody ever saw the crown."
}
