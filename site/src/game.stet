// The state of the page, and everything that the player can do to it.
import router
import ./rules/clock
import ./rules/clues { Clue }
import ./rules/evening { EveningNumber }
import ./rules/grudges { Grudge, Occasion }
import ./rules/sitting { Sitting }
import ./saved

var sitting = Sitting(asked_for() else any_evening())
pub var is_new_best = false

pub live evening = @sitting.evening
pub live has_begun = @sitting.has_begun
pub live is_paused = @sitting.is_paused
pub live is_under_way = @sitting.is_under_way()
pub live grudge_under_way = if @is_under_way { @evening.grudge } else { none }
pub live is_seated = @sitting.is_seated()

// A link such as ?grudge=2 or ?evening=12 picks the evening.
fn asked_for() -> Occasion? {
  grudge = Grudge.all.first_where(grudge => router.query("grudge") == "{grudge.number()}")
  if grudge is some(found) { return :grudge(found) }
  :ordinary(try EveningNumber.of(try (try router.query("evening")).to_int()))
}

pub fn any_evening() -> Occasion { :ordinary(1 + Random.below(9999)) }

pub fn choose(occasion: Occasion) { @sitting.choose(occasion) }

pub fn begin(occasion: Occasion) {
  @sitting.begin(occasion)
  @is_new_best = false
}

pub fn begin_another() { begin(any_evening()) }

pub fn pause() { @sitting.set_paused(true) }

pub fn toggle_pause() { @sitting.set_paused(not @is_paused) }

pub fn try_ploy(ploy: Clue) { @sitting.try_ploy(ploy) }

pub fn throw_off_cloak() {
  if not @is_seated { return }
  @sitting.throw_off_cloak()
  played = @evening
  @is_new_best = saved.record_score(played)
  if played.grudge is not none { saved.record_seal(played) }
}

task keep_time {
  run while @is_under_way and not @is_paused

  var due = Clock.monotonic()
  loop {
    now = Clock.monotonic()
    due = clock.next_due(due, now)
    await sleep(due - now)
    @sitting.tick()
  }
}

task pause_when_hidden {
  loop {
    await Window.wait_for(["visibilitychange"])
    if not Window.is_visible() { pause() }
  }
}
