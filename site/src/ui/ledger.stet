// A card for each servant: where they are, what they're worth, and how close they are to guessing.
import ../art/faces { Cameo }
import ../art/poses
import ../rules/evening { Evening }
import ../rules/servant { Servant }
import ../rules/tableau
import ../words/news

pub view Ledger(evening: Evening) {
  <ul class="ledger" aria-label="The staff">
    for servant in evening.staff key servant.who { <Card servant={servant}/> }
  </ul>
}

view Card(servant: Servant) {
  who = servant.who
  known = servant.suspicion.leads.size

  <li
    id="card-{who.name}"
    class.in-view={servant.sees_king()}
    class.guessed={servant.has_guessed()}
  >
    <Cameo who={who} mood={poses.mood_of(servant)}/>
    <strong class="name">{who.title}</strong>
    <span class="worth">"{tableau.worth_of(servant)}"</span>
    <small class="room">{servant.room().title}</small>
    if servant.has_guessed() {
      <small class="wits">"has guessed!"</small>
    } else {
      <small
        class="wits"
        role="img"
        aria-label="Knows {known} of the {who.wits} clues needed to guess"
      >
        <span class="wide-only">"clues"</span>
        for pip in 0..who.wits { <i class.known={pip < known}></i> }
      </small>
    }
  </li>
}

pub view Ticker(evening: Evening) {
  <p class="ticker" role="status">
    match news.latest(evening) {
      some(story) => <span class={story.tone.name}>{story.text}</span>
      none => "You sit. You wait. Nobody brings a menu."
    }
  </p>
}
