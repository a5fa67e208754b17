// How a grudge ended: its seal, or each part of its demand that failed, and a hint short of gold.
import ../rules/evening { Evening }
import ../rules/grudges { Grudge }
import ../rules/seals { Seal }
import ../rules/tableau
import ../words/terms
import ./grudge_list { Terms }
import ./guards

pub view Outcome(grudge: Grudge, played: Evening) {
  seal = seals.seal_of(played)

  <section id="outcome" aria-label="The grudge">
    <h3>{ruling(seal, grudge.gold - tableau.score(played))}</h3>
    if seal is none {
      <ul>
        for i, shortfall in seals.shortfalls(grudge, played) key i {
          <li>{terms.complaint(shortfall, played)}</li>
        }
      </ul>
    }
    <Terms grudge={grudge}/>
    if seal != some(:gold) { <Hint grudge={grudge}/> }
  </section>
}

fn ruling(seal: Seal?, short_of_gold: Int) -> Text {
  match seal {
    some(:gold) => "Gold seal!"
    some(:red) => "Red seal, {short_of_gold} points short of gold"
    none => "No seal"
  }
}

view Hint(grudge: Grudge) {
  var is_shown = false

  <div class="hint">
    <button
      class="small"
      disabled={guards.disables_buttons}
      aria-expanded={@is_shown}
      on.click={@is_shown = not @is_shown}
    >
      if @is_shown { "Hide the hint" } else { "Show a hint" }
    </button>
    <p id="hint" role="status">
      if @is_shown { {terms.hint(grudge)} }
    </p>
  </div>
}
