// The plaque under the picture, with the verdict and the score of the moment that's shown.
import ../art/stamp { Stamp }
import ../game
import ../rules/evening { Evening }
import ../rules/seals
import ../rules/tableau
import ../words/verdict

pub view Plaque(shown: Evening, played: Evening, is_chance: Bool, on.back) {
  <div id="plaque" class="plaque" tabindex="-1" autofocus>
    <div>
      <h2>
        if is_chance { "Your best chance" } else { {verdict.headline(shown)} }
      </h2>
      <p id="summary">{verdict.summary(shown, played)}</p>
    </div>
    if not is_chance and seals.seal_of(shown) is some(seal) { <Stamp seal={seal}/> }
    <p class="total">
      <strong id="score">"{tableau.score(shown)}"</strong> <span id="standing">
        if game.is_new_best and not is_chance { "your best yet!" } else { "points" }
      </span>
    </p>
    if is_chance {
      <button on.click={on.back()}>"Back to my moment"</button>
    }
  </div>
}
