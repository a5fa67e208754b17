// One person's misdeeds, as they're listed beside the tableau.
import ../art/faces { Cameo, Mood }
import ../rules/clock { time_of_day }
import ../rules/conscience { Misdeed }
import ../rules/evening { Evening }
import ../rules/tableau { Caption, mid_insult_bonus }
import ../words/account

pub view CaptionCard(caption: Caption, shown: Evening, played: Evening) {
  who = caption.who
  mood: Mood = if caption.saw_crown {
    :aghast
  } else if caption.guessed_from.is_empty() {
    :smug
  } else {
    :sorry
  }

  <article id="caption-{who.name}" class={if caption.saw_crown { "witness" } else { "absent" }}>
    <header>
      <Cameo who={who} mood={mood}/>
      <div>
        <h3>{who.title}</h3>
        <small>
          "the {who.job}"
          if shown.is_revealed and not caption.saw_crown {
            ", {account.of_refuge(caption, shown, played)}"
          }
        </small>
      </div>
      <strong class="points">"{caption.points}"</strong>
    </header>
    <ul>
      for misdeed in caption.misdeeds key misdeed.slight {
        <Line misdeed={misdeed} does_score={caption.saw_crown} played={played}/>
      }
      if caption.caught_at is not none {
        <li class="caught">
          <span>{account.of_catch(shown, played)}</span> <b>" {mid_insult_bonus}"</b>
        </li>
      }
    </ul>
    if caption.misdeeds.is_empty() { <p>"Had done nothing wrong. Yet."</p> }
    if account.of_guess(caption, played) is some(guess) { <p class="guess">{guess}</p> }
  </article>
}

view Line(misdeed: Misdeed, does_score: Bool, played: Evening) {
  charge = account.of_slight(misdeed, played)

  <li>
    <time>"{time_of_day(misdeed.at)} "</time>
    if account.of_amends(misdeed, played) is some(amends) {
      <span><s>{charge}</s> <em>" {amends}"</em></span>
    } else {
      <span>{charge}</span>
      if does_score { <b>" {misdeed.slight.points}"</b> }
    }
  </li>
}
