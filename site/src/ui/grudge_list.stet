// The grudges, as they're offered to the player.
import widgets/dialog
import ../art/stamp { Stamp }
import ../game
import ../rules/grudges { Grudge, Occasion }
import ../saved
import ../words/terms

pub view Terms(grudge: Grudge) {
  <span class="terms">
    <strong>"Grudge {grudge.number()}: {grudge.title}"</strong>
    <span>{terms.demand(grudge)}</span>
    <small>{terms.conditions(grudge)}</small>
  </span>
}

pub view GrudgesButton(...button) {
  var is_open = false

  fn choose(occasion: Occasion) {
    @is_open = false
    game.choose(occasion)
    Window.focus("ask")
  }

  <button class="grudges" on.click={@is_open = true} ...>"Grudges"</button>
  if @is_open {
    <dialog.Dialog aria-label="The King's grudges" class="grudge-list" on.close={@is_open = false}>
      <h2>"The King's grudges"</h2>
      <p>"Meet a demand for a red seal. Reach its gold mark too, and the seal is gold."</p>
      <ol>
        for grudge in Grudge.all {
          <li><Entry grudge={grudge} on.choose={choose(:grudge(grudge))}/></li>
        }
      </ol>
      <footer>
        <button type="button" on.click={choose(game.any_evening())}>"An ordinary evening"</button>
        <button type="button" on.click={@is_open = false}>"Close"</button>
      </footer>
    </dialog.Dialog>
  }
}

view Entry(grudge: Grudge, on.choose) {
  <button type="button" class="entry plain" id="grudge-{grudge.number()}" on.click={on.choose()}>
    <Terms grudge={grudge}/>
    <span class="seal">
      match saved.seals.seal_for(grudge) {
        some(seal) => {
          <span aria-hidden="true"><Stamp seal={seal}/></span>
          "{seal.name} seal"
        }
        none => "no seal yet"
      }
    </span>
  </button>
}
