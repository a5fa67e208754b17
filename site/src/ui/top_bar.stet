// The title, the clock, and the buttons that aren't moves in the game.
import icons { Icon }
import ../game
import ../rules/clock
import ../saved

pub view TopBar(on.help) {
  <header>
    <h1>"The King Orders Soup"</h1>
    <div class="clock">
      <span id="time">{clock.time_of_day(game.evening.now)}</span>
      <progress
        aria-label="The evening so far"
        max={clock.midnight}
        value={game.evening.now}
      ></progress>
      <small>"midnight"</small>
    </div>

    // Space presses one of these while it has the focus. A click hands the focus back to the game.
    <div class="tools" on.keydown.space={event.stop_propagation()}>
      if saved.best_score > 0 { <small id="best">"Best: {saved.best_score}"</small> }
      if game.is_under_way {
        <button
          class="ghost icon"
          aria-label={if game.is_paused { "Resume" } else { "Pause" }}
          on.click={
            game.toggle_pause()
            Window.focus("stage")
          }
        >
          if game.is_paused { <Icon name={icons.play}/> } else { <Icon name={icons.pause}/> }
        </button>
      }
      <button
        class="ghost icon"
        aria-label="How to play"
        on.click={
          Window.focus("stage")
          on.help()
        }
      >
        <Icon name={icons.circle_question_mark}/>
      </button>
    </div>
  </header>
}
