// The grudges, as they're offered to the player.
import ../rules/grudges { Grudge }
import ../words/terms

pub view Terms(grudge: Grudge) {
  <div class="terms">
    <strong>"Grudge {grudge.number()}: {grudge.title}"</strong>
    <span>{terms.demand(grudge)}</span>
    <small>{terms.conditions(grudge)}</small>
  </div>
}
