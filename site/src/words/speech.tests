import ../rules/evening { EveningNumber }
import ../rules/slights { Slight }

test "every jeer is long enough to be cut short" (slight: Slight) {
  expect cut_short(misdeeds.jeer(slight)).char_count() < misdeeds.jeer(slight).char_count()
}

test "whoever is mid-insult is heard saying it, and nobody else is rude" (number: EveningNumber) {
  var evening = Evening(number)
  for _ in 0..500 {
    evening.tick()
    for servant in evening.staff {
      speech = speech_of(servant, evening)
      match servant.insult() {
        some(slight) => expect speech == Speech { tone: :rude, text: misdeeds.jeer(slight) }
        none => expect speech?.tone != some(:rude)
      }
    }
  }
}

test "the first rumor of the evening is whispered by the one who passes it on" {
  var evening = Evening(1)
  evening.try_ploy(:soup)
  loop {
    evening.tick()
    leads = evening.staff.flat_map(servant => servant.suspicion.leads)
    lead = leads.first_where(lead => lead.source is :told(_)) else continue
    :told(teller) = lead.source else continue
    expect speech_of(evening.staff[Int(teller)], evening)?.text == chatter.rumor(lead.clue)
    return
  }
}

test "an apology is for the slight in hand, and a whisper is of a clue that the speaker knows" (
  number: EveningNumber,
) {
  var evening = Evening(number)
  evening.try_ploy(:anthem)
  while not evening.is_over() {
    evening.tick()
    for servant in evening.staff {
      speech = speech_of(servant, evening)
      match (servant.errand, servant.stage) {
        (:amends(slight), :at_it(_)) => expect speech
          == Speech { tone: :contrite, text: misdeeds.apology(slight) }
        (:realize, :at_it(_)) => expect speech?.text == chatter.realization(servant.who)
        else => if speech is some(said) and said.tone is :hushed | :contrite {
          expect servant.suspicion.leads.any(lead => chatter.rumor(lead.clue) == said.text)
        }
      }
    }
  }
}
