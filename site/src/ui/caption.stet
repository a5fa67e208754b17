// One person's misdeeds, as they're listed beside the tableau. The picture that's shown may be a
// missed chance, so whatever didn't happen in the evening as played is told as what would have.
import ../art/faces { Cameo, Mood }
import ../rules/clock { time_of_day }
import ../rules/clues { Lead }
import ../rules/conscience { Misdeed }
import ../rules/evening { Evening }
import ../rules/facts
import ../rules/tableau { Caption, mid_insult_bonus }
import ../words/misdeeds
import ../words/news

pub view CaptionCard(caption: Caption, shown: Evening, played: Evening) {
  who = caption.who
  mood: Mood = if caption.saw_crown {
    :aghast
  } else if caption.guessed_from.is_empty() {
    :smug
  } else {
    :sorry
  }

  <article id="caption-{who.name}" class={if caption.saw_crown { "witness" } else { "absent" }}>
    <header>
      <Cameo who={who} mood={mood}/>
      <div>
        <h3>{who.title}</h3>
        <small>
          "the {who.job}"
          if shown.is_revealed and not caption.saw_crown {
            safe = if shown.now <= played.now { "safe" } else { "would have been safe" }
            ", {safe} in the {caption.room.title}"
          }
        </small>
      </div>
      <strong class="points">"{caption.points}"</strong>
    </header>
    <ul>
      for misdeed in caption.misdeeds key misdeed.slight {
        <Line misdeed={misdeed} does_score={caption.saw_crown} played={played}/>
      }
      if caption.caught_at is not none {
        caught = if facts.is_real_reveal(shown, played) {
          "Caught"
        } else {
          "Would have been caught"
        }
        <li class="caught"><span>"{caught} mid-insult!"</span> <b>" {mid_insult_bonus}"</b></li>
      }
    </ul>
    if caption.misdeeds.is_empty() { <p>"Had done nothing wrong. Yet."</p> }
    if caption.guessed_from.last() is some(last) {
      guessed = if facts.has_real_guess(caption, played) { "Guessed" } else { "Would have guessed" }
      <p class="guess">
        "{guessed} at {time_of_day(last.at)}, from {caption.guessed_from.map(evidence).join(", ")}."
      </p>
    }
  </article>
}

view Line(misdeed: Misdeed, does_score: Bool, played: Evening) {
  charge: Text = if facts.is_real_slight(misdeed, played) {
    misdeeds.charge(misdeed.slight)
  } else {
    misdeeds.supposed_charge(misdeed.slight)
  }

  <li>
    <time>"{time_of_day(misdeed.at)} "</time>
    if misdeed.amended_at is some(at) {
      made = if facts.has_real_amends(misdeed, played) { "made" } else { "would have made" }
      <span><s>{charge}</s> <em>" {made} amends at {time_of_day(at)}"</em></span>
    } else {
      <span>{charge}</span>
      if does_score { <b>" {misdeed.slight.points}"</b> }
    }
  </li>
}

fn evidence(lead: Lead) -> Text {
  match lead.source {
    :noticed => news.clue_name(lead.clue)
    :told(teller) => "{news.clue_name(lead.clue)} (told by {teller.title})"
  }
}
