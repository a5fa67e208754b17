// The ending's two guards against a second tap, which can land on a button that wasn't there when
// it was aimed. Each is up for a second. No switch can be made while the first is up, so they never
// overlap.
import ../game

type Guard = after_opening | after_switch

var raised: Guard? = none

// An ending opens under a finger that may still be tapping the cloak's button, or a key that's
// still being pressed. So all of its buttons are disabled.
pub live disables_buttons = @raised == some(:after_opening)

// Switching the picture moves the page. So the buttons that lead away from the ending are dimmed,
// and take no tap or click. They aren't disabled, since a key needs no aim, and Tab should find
// them where it always does.
pub live dims_ways_out = @raised == some(:after_switch)

// This starts before the ending is first drawn.
task guard_each_ending {
  run while game.evening.is_over()

  raise(:after_opening)
}

pub fn guard_the_switch() { raise(:after_switch) }

action raise(guard: Guard) {
  restart if running

  @raised = guard
  await sleep(1s)
  @raised = none
}
