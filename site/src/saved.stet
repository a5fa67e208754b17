// Keeps the best score, the seals and the choice of sound in the browser's storage.
import storage
import ./rules/collection { Collection }
import ./rules/evening { Evening }
import ./rules/memory { Saved }

live slot = storage.slot("king-orders-soup", Saved())

// The seals have a key of their own. A tab that's still running the game from before there were
// grudges would drop them from the other whenever it saved.
live seal_slot = storage.slot("king-orders-soup-seals", Collection())

// These lag if the tab missed another's save. Only a `change` is sure to see the newest value.
pub live best_score = @slot.value.best_score
pub live is_muted = @slot.value.is_muted
pub live seals = @seal_slot.value

// Returns whether the evening beat the best score.
pub fn record_score(evening: Evening) -> Bool { @slot.change(it => it.record(evening)) }

pub fn record_seal(evening: Evening) { @seal_slot.change(it => it.record(evening)) }

pub fn toggle_sound() {
  wants_quiet = not @is_muted
  @slot.change(it => it.set_muted(wants_quiet))
}
