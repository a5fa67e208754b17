// How the cards and the plaque tell of each kind of event. What happened in the evening as it was
// played is told as fact, and the rest of a missed chance as what would have happened.
// rules/facts.stet says which is which, and only this file asks it.
import ../rules/clock { time_of_day }
import ../rules/clues { Lead }
import ../rules/conscience { Misdeed }
import ../rules/evening { Evening }
import ../rules/facts
import ../rules/seals
import ../rules/tableau { Caption }
import ./misdeeds
import ./news

pub fn of_slight(misdeed: Misdeed, played: Evening) -> Text {
  if facts.is_real_slight(misdeed, played) {
    misdeeds.charge(misdeed.slight)
  } else {
    misdeeds.supposed_charge(misdeed.slight)
  }
}

// It's none if the slight still stands.
pub fn of_amends(misdeed: Misdeed, played: Evening) -> Text? {
  at = try misdeed.amended_at
  made = if facts.has_real_amends(misdeed, played) { "made" } else { "would have made" }
  "{made} amends at {time_of_day(at)}"
}

// It's none if they hadn't guessed.
pub fn of_guess(caption: Caption, played: Evening) -> Text? {
  last = try caption.guessed_from.last()
  guessed = if facts.has_real_guess(caption, played) { "Guessed" } else { "Would have guessed" }
  "{guessed} at {time_of_day(last.at)}, from {caption.guessed_from.map(evidence).join(", ")}."
}

fn evidence(lead: Lead) -> Text {
  match lead.source {
    :noticed => news.clue_name(lead.clue)
    :told(teller) => "{news.clue_name(lead.clue)} (told by {teller.title})"
  }
}

pub fn of_refuge(caption: Caption, shown: Evening, played: Evening) -> Text {
  safe = if facts.is_real_refuge(shown, played) { "safe" } else { "would have been safe" }
  "{safe} in the {caption.room.title}"
}

pub fn of_catch(shown: Evening, played: Evening) -> Text {
  caught = if facts.is_real_reveal(shown, played) { "Caught" } else { "Would have been caught" }
  "{caught} mid-insult!"
}

pub fn of_reveal(shown: Evening, played: Evening) -> Text {
  is_real = facts.is_real_reveal(shown, played)
  came = if is_real { "came" } else { "would have come" }
  opening = "At {time_of_day(shown.now)} the cloak {came} off"
  captions = tableau.captions(shown)
  witnesses = captions.count(caption => caption.saw_crown)
  if witnesses == 0 {
    was = if is_real { "was" } else { "would have been" }
    return "{opening}, and not one of the staff {was} there to see it."
  }

  caught = captions.count(caption => caption.caught_at is not none)
  ending = if caught == 0 { "" } else { ", {caught} of them mid-insult" }
  sentence = "{opening} before {witnesses} of the {captions.size} staff{ending}."

  // A real seal is stamped on the plaque. One that wasn't earned is named instead.
  if not is_real and seals.seal_of(shown) is some(seal) {
    return "{sentence} That would have earned a {seal.name} seal."
  }

  sentence
}
