import ../rules/evening { EveningNumber }

// Everything that could truly be said to have happened to one person between two ticks.
fn happenings(before: Servant, after: Servant) -> List<Text> {
  name = after.who.title
  if after.suspicion.leads.last() is some(lead) and not before.suspicion.knows(lead.clue) {
    guess = if after.has_guessed() and not before.has_guessed() {
      " {name} has guessed!"
    } else {
      ""
    }

    return match lead.source {
      :noticed => ["{name} noticed {clue_name(lead.clue)}.{guess}"]
      :told(teller) => ["{teller.title} told {name} about {clue_name(lead.clue)}.{guess}"]
    }
  }

  if before.stage is :at_it(_) or after.stage is :on_the_way { return [] }
  match after.errand {
    :slight(slight) => ["{name} {misdeeds.charge(slight)}. +{slight.points}"]
    :amends(slight) => ["{name} made amends. −{slight.points}"]
    else => []
  }
}

test "the news is only of what happened, and is fresh unless somebody has just guessed" (
  number: EveningNumber,
  ploy: Clue,
) {
  var evening = Evening(number), diary = List<(Int, Text)>()
  evening.try_ploy(ploy)
  while not evening.is_over() {
    before = copy evening.staff
    evening.tick()
    for i, servant in evening.staff {
      for text in happenings(before[i], servant) { diary.push((evening.now, text.lower_ascii())) }
    }

    story = latest(evening)
    expect (story is none) == diary.is_empty()
    if story is some(told) and diary.last() is some((newest, _)) {
      expect diary.has((told.at, told.text.lower_ascii()))
      expect told.at == newest or (told.text.ends_with("has guessed!") and newest - told.at <= 15)
    }
  }
}
