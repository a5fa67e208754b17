// Who is saying what at this moment.
import ../rules/clues { Clue }
import ../rules/evening { Evening }
import ../rules/servant { Servant }
import ./chatter
import ./misdeeds

// A rumor hangs in the air for this many ticks.
const rumor_length = 24

pub type Tone = rude | flattering | hushed | contrite

pub data Speech { tone: Tone, text: Text }

pub fn speech_of(servant: Servant, evening: Evening) -> Speech? {
  if evening.is_revealed { return last_words(servant, evening) }
  if servant.stage is :at_it(_) {
    match servant.errand {
      :slight(slight) => return Speech { tone: :rude, text: misdeeds.jeer(slight) }
      :amends(slight) => return Speech { tone: :contrite, text: misdeeds.apology(slight) }
      :realize => return Speech { tone: :hushed, text: chatter.realization(servant.who) }
      else => {}
    }
  }

  if rumor_from(servant, evening) is some(clue) {
    return Speech { tone: :hushed, text: chatter.rumor(clue) }
  }

  flattery_from(servant, evening)
}

// The crown cuts an insult short.
fn last_words(servant: Servant, evening: Evening) -> Speech? {
  slight = try evening.caught_at(servant)
  Speech { tone: :rude, text: cut_short(misdeeds.jeer(slight)) }
}

fn cut_short(line: Str) -> Text {
  var start = line.split(' ').list()[..3].join(" ")
  while start.bytes.last() is some('.' | ',' | '?' | '!') { start.truncate(start.size - 1) }
  "{start}—"
}

expect cut_short("Look out below! Or don't.") == "Look out below—"

fn rumor_from(teller: Servant, evening: Evening) -> Clue? {
  for listener in evening.staff {
    for lead in listener.suspicion.leads {
      if lead.source == :told(teller.who) and evening.now - lead.at < rumor_length {
        return lead.clue
      }
    }
  }

  none
}

// Only one flatterer in a room gets a word in.
fn flattery_from(servant: Servant, evening: Evening) -> Speech? {
  first = try evening.staff.first_where(
    other => other.room() == servant.room() and flattery(other) is not none
  )
  if first.who != servant.who { return none }
  Speech { tone: :flattering, text: try flattery(servant) }
}

fn flattery(servant: Servant) -> Text? {
  if servant.errand is :chore(chore) and servant.stage is :at_it(_) {
    return chatter.flattery(chore)
  }

  none
}
