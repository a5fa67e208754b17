// The state of the page, and everything that the player can do to it.
import router
import ./rules/clock
import ./rules/clues { Clue }
import ./rules/evening { Evening, EveningNumber }
import ./rules/tableau
import ./saved

const settling_time = 4

pub var evening = Evening(asked_for() else any_number())
pub var has_begun = false
pub var is_paused = false
pub var is_new_best = false

pub live is_under_way = @has_begun and not @evening.is_over()

// The second half of a double click on the way in mustn't end the evening, or waste a ploy.
pub live is_seated = @is_under_way and @evening.now >= settling_time

// A link such as ?evening=12 picks the evening.
fn asked_for() -> EveningNumber? { EveningNumber.of(try (try router.query("evening")).to_int()) }

fn any_number() -> EveningNumber { 1 + Random.below(9999) }

pub fn begin(number: EveningNumber) {
  @evening = Evening(number)
  @has_begun = true
  @is_new_best = false
  @is_paused = false
}

pub fn begin_another() { begin(any_number()) }

pub fn pause() {
  if @is_under_way { @is_paused = true }
}

pub fn toggle_pause() {
  if @is_under_way { @is_paused = not @is_paused }
}

// A ploy takes time to work, so it ends a pause.
pub fn try_ploy(ploy: Clue) {
  if not @is_seated or not @evening.can_try(ploy) { return }
  @evening.try_ploy(ploy)
  @is_paused = false
}

pub fn throw_off_cloak() {
  if not @is_seated { return }
  @evening.throw_off_cloak()
  score = tableau.score(@evening)
  @is_new_best = score > saved.best_score
  saved.record_score(score)
}

task keep_time {
  run while @is_under_way and not @is_paused

  loop {
    await sleep(clock.tick_length)
    @evening.tick()
  }
}

task pause_when_hidden {
  loop {
    await Window.wait_for(["visibilitychange"])
    if not Window.is_visible() { pause() }
  }
}
