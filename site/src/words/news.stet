// The latest thing to have happened, in a sentence. It's for anyone who can't see all of the
// picture.
import ../rules/clock { Tick }
import ../rules/clues { Clue }
import ../rules/evening { Evening }
import ../rules/servant { Servant }
import ./misdeeds
import ./speech { Tone }

pub data News { at: Tick, tone: Tone, text: Text, is_a_guess: Bool = false }

pub table clue_name(clue: Clue) -> Str {
  :soup     => "the royal “we”"
  :coin     => "the coin"
  :anthem   => "the anthem"
  :ring     => "the ring"
  :ermine   => "the ermine"
  :clink    => "the gold in the hood"
  :wave     => "the wave"
  :portrait => "the portrait"
}

pub fn latest(evening: Evening) -> News? {
  stories = evening.staff.flat_map(servant => of_deeds(servant) + of_clues(servant))

  // Somebody guessing matters most, so it stays in the news for a moment.
  stories.max_by(story => story.at + (if story.is_a_guess { 15 } else { 0 }))
}

fn of_deeds(servant: Servant) -> List<News> {
  var stories = List<News>()
  for misdeed in servant.conscience.misdeeds {
    charge = misdeeds.charge(misdeed.slight)
    deed = "{charge[..1].lower_ascii()}{charge[1..]}"
    points = misdeed.slight.points
    stories.push(News {
      at: misdeed.at,
      tone: :rude,
      text: "{servant.who.title} {deed}. +{points}",
    })

    at = misdeed.amended_at else continue
    stories.push(News { at, tone: :contrite, text: "{servant.who.title} made amends. −{points}" })
  }

  stories
}

fn of_clues(servant: Servant) -> List<News> {
  name = servant.who.title
  var stories = List<News>()
  for i, lead in servant.suspicion.leads {
    how = match lead.source {
      :noticed => "{name} noticed {clue_name(lead.clue)}"
      :told(teller) => "{teller.title} told {name} about {clue_name(lead.clue)}"
    }

    is_a_guess = i + 1 == servant.who.wits
    outcome = if is_a_guess { " {name} has guessed!" } else { "" }
    stories.push(News { at: lead.at, tone: :hushed, text: "{how}.{outcome}", is_a_guess })
  }

  stories
}
