// The rules of the game, and the button that begins it.
import icons { Icon }
import ../game
import ../rules/tableau { mid_insult_bonus }
import ../words/terms
import ./grudge_list { GrudgesButton, Terms }

pub view Welcome() {
  <div class="welcome" class.with-terms={game.evening.grudge is not none}>
    <div class="pitch">
      if game.evening.grudge is some(grudge) {
        <Terms grudge={grudge}/>
      } else {
        <p>"You are King Osric, in a shabby cloak. The service is about to be dreadful."</p>
      }
      <div class="ways-in">
        <button id="ask" class="primary" autofocus on.click={game.begin(game.evening.occasion())}>
          "Ask for a table"
        </button>
        <GrudgesButton/>
      </div>
      <small class="narrow-only">"Swipe the inn to look into its other rooms."</small>
    </div>
    <HowToPlay/>
  </div>
}

pub view HowToPlay() {
  <ol class="how-to-play">
    <li>
      <h2><Icon name={icons.hourglass}/>"Endure"</h2>
      <p>
        "Every slight adds to what its culprit is worth. {terms.deadline(game.evening.closes_at())}"
      </p>
    </li>
    <li>
      <h2><Icon name={icons.ear}/>"Mind the gossip"</h2>
      <p>
        "A ploy draws a crowd, but it's also a clue, and clues spread. Whoever guesses makes amends, and your points melt away."
      </p>
    </li>
    <li>
      <h2><Icon name={icons.crown}/>"Reveal, once"</h2>
      <p>
        "Only those in the bright hall and gallery see the crown and score, with {mid_insult_bonus} more for each caught mid-insult."
      </p>
    </li>
  </ol>
}
