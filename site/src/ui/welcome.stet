// The rules of the game, and the button that begins it.
import icons { Icon }
import ../game
import ../rules/tableau { mid_insult_bonus }

pub view Welcome() {
  <div class="welcome">
    <div class="pitch">
      <p>"You are King Osric, in a shabby cloak. The service is about to be dreadful."</p>
      <button class="primary" autofocus on.click={game.begin(game.evening.number)}>
        "Ask for a table"
      </button>
      <small class="narrow-only">"Swipe the inn to look into its other rooms."</small>
    </div>
    <HowToPlay/>
  </div>
}

pub view HowToPlay() {
  <ol class="how-to-play">
    <li>
      <h2><Icon name={icons.hourglass}/>"Endure"</h2>
      <p>
        "Every slight adds to what its culprit is worth. You have until midnight, two minutes away."
      </p>
    </li>
    <li>
      <h2><Icon name={icons.ear}/>"Mind the gossip"</h2>
      <p>
        "A ploy draws a crowd, but it's also a clue, and clues spread. Whoever guesses makes amends, and your points melt away."
      </p>
    </li>
    <li>
      <h2><Icon name={icons.crown}/>"Reveal, once"</h2>
      <p>
        "Only those in the bright hall and gallery see the crown and score, with {mid_insult_bonus} more for each caught mid-insult."
      </p>
    </li>
  </ol>
}
