// One person's misdeeds, as they're listed beside the tableau.
import ../art/faces { Cameo, Mood }
import ../rules/clock { time_of_day }
import ../rules/clues { Lead }
import ../rules/conscience { Misdeed }
import ../rules/tableau { Caption, mid_insult_bonus }
import ../words/misdeeds
import ../words/news

pub view CaptionCard(caption: Caption, is_revealed: Bool) {
  who = caption.who
  mood: Mood = if caption.saw_crown {
    :aghast
  } else if caption.guessed_from.is_empty() {
    :smug
  } else {
    :sorry
  }

  <article id="caption-{who.name}" class={if caption.saw_crown { "witness" } else { "absent" }}>
    <header>
      <Cameo who={who} mood={mood}/>
      <div>
        <h3>{who.title}</h3>
        <small>
          "the {who.job}"
          if is_revealed and not caption.saw_crown { ", safe in the {caption.room.title}" }
        </small>
      </div>
      <strong class="points">"{caption.points}"</strong>
    </header>
    <ul>
      for misdeed in caption.misdeeds key misdeed.slight {
        <Line misdeed={misdeed} does_score={caption.saw_crown}/>
      }
      if caption.caught_at is not none {
        <li class="caught"><span>"Caught mid-insult!"</span> <b>" {mid_insult_bonus}"</b></li>
      }
    </ul>
    if caption.misdeeds.is_empty() { <p>"Had done nothing wrong. Yet."</p> }
    if caption.guessed_from.last() is some(last) {
      <p class="guess">
        "Guessed at {time_of_day(last.at)}, from {caption.guessed_from.map(evidence).join(", ")}."
      </p>
    }
  </article>
}

view Line(misdeed: Misdeed, does_score: Bool) {
  charge = misdeeds.charge(misdeed.slight)

  <li>
    <time>"{time_of_day(misdeed.at)} "</time>
    if misdeed.amended_at is some(at) {
      <span><s>{charge}</s> <em>" made amends at {time_of_day(at)}"</em></span>
    } else {
      <span>{charge}</span>
      if does_score { <b>" {misdeed.slight.points}"</b> }
    }
  </li>
}

fn evidence(lead: Lead) -> Text {
  match lead.source {
    :noticed => news.clue_name(lead.clue)
    :told(teller) => "{news.clue_name(lead.clue)} (told by {teller.title})"
  }
}
