// The title, the clock, and the buttons that aren't moves in the game.
import icons { Icon }
import ../game
import ../rules/clock
import ../saved
import ../words/terms

pub view TopBar(on.help) {
  <header>
    <h1>"The King Orders Soup"</h1>
    <div class="clock">
      <span id="time">{clock.time_of_day(game.evening.now)}</span>
      <progress
        aria-label="The evening so far"
        max={game.evening.closes_at()}
        value={game.evening.now}
      ></progress>
      <small id="closing">{clock.name_of_hour(game.evening.closes_at())}</small>
    </div>

    // The mouse leaves the focus where it was, so that none of these takes Space. See keys.stet.
    <div class="tools" on.mousedown.prevent={}>
      if saved.best_score > 0 { <small id="best">"Best: {saved.best_score}"</small> }
      if game.is_under_way {
        <button
          class="ghost icon"
          aria-label={if game.is_paused { "Resume" } else { "Pause" }}
          on.click={game.toggle_pause()}
        >
          if game.is_paused { <Icon name={icons.play}/> } else { <Icon name={icons.pause}/> }
        </button>
      }
      <button
        class="ghost icon"
        aria-label={if saved.is_muted { "Turn sound on" } else { "Turn sound off" }}
        on.click={saved.toggle_sound()}
      >
        if saved.is_muted { <Icon name={icons.volume_x}/> } else { <Icon name={icons.volume_2}/> }
      </button>
      <button class="ghost icon" aria-label="How to play" on.click={on.help()}>
        <Icon name={icons.circle_question_mark}/>
      </button>
    </div>
    if game.grudge_under_way is some(grudge) {
      <p id="demand">"{terms.demand(grudge)} " <small>"Gold at {grudge.gold}."</small></p>
    }
  </header>
}
