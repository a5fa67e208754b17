// Keeps the best score and the choice of sound in the browser's storage.
import storage
import ./rules/evening { Evening }
import ./rules/memory { Saved }

live slot = storage.slot("king-orders-soup", Saved())

pub live best_score = @slot.value.best_score
pub live is_muted = @slot.value.is_muted

pub fn record_score(evening: Evening) { @slot.change(it => it.record(evening)) }

pub fn toggle_sound() { @slot.change(it => it.toggle_sound()) }
