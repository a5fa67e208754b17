// What history makes of the evening.
import ../rules/clock
import ../rules/evening { Evening }
import ../rules/seals
import ../rules/tableau

table epithet(score: Int) -> Str {
  1..=149    => "the Faintly Peeved"
  150..=299  => "the Rather Put Out"
  300..=449  => "the Not Amused"
  450..=599  => "the Terrible"
  600..=9999 => "the Magnificently Petty"
  else       => "the Anticlimactic"
}

pub fn headline(evening: Evening) -> Text {
  "Osric {if evening.is_revealed { epithet(tableau.score(evening)) } else { "the Forever Incognito" }}"
}

pub fn summary(evening: Evening) -> Text {
  if not evening.is_revealed {
    closing = if evening.now == clock.midnight {
      "Midnight struck"
    } else {
      "The inn closed at {clock.time_of_day(evening.now)}"
    }

    return "{closing} with the cloak still on, and nobody ever saw the crown."
  }

  account_of_reveal(evening, "came off", "was")
}

// A chance that wasn't taken gets no stamp, so its seal is named instead.
pub fn summary_of_chance(chance: Evening) -> Text {
  account = account_of_reveal(chance, "would have come off", "would have been")
  seal = seals.seal_of(chance) else return account
  "{account} That would have earned a {seal.name} seal."
}

fn account_of_reveal(evening: Evening, came_off: Str, was: Str) -> Text {
  captions = tableau.captions(evening)
  witnesses = captions.count(caption => caption.saw_crown)
  caught = captions.count(caption => caption.caught_at is not none)
  opening = "At {clock.time_of_day(evening.now)} the cloak {came_off}"
  if witnesses == 0 {
    return "{opening}, and not one of the staff {was} there to see it."
  }

  ending = if caught == 0 { "" } else { ", {caught} of them mid-insult" }
  "{opening} before {witnesses} of the {captions.size} staff{ending}."
}
