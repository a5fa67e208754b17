// Keeps the best score and the choice of sound in the browser's storage.
import storage
import ./rules/evening { Evening }
import ./rules/memory { Saved }

live slot = storage.slot("king-orders-soup", Saved())

// These lag if the tab missed another's save. Only a `change` is sure to see the newest value.
pub live best_score = @slot.value.best_score
pub live is_muted = @slot.value.is_muted

// Returns whether the evening beat the best score.
pub fn record_score(evening: Evening) -> Bool { @slot.change(it => it.record(evening)) }

pub fn toggle_sound() {
  wants_quiet = not @is_muted
  @slot.change(it => it.set_muted(wants_quiet))
}
