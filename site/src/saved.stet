// What the browser remembers between visits.
import json { Json }
import storage

data Saved { best_score: Size = 0, is_muted: Bool = false }
Saved is Json

live slot = storage.slot("king-orders-soup", Saved {})

pub live best_score = @slot.value.best_score
pub live is_muted = @slot.value.is_muted

pub fn record_score(score: Int) {
  @slot.change(it => it.best_score = max(it.best_score, score))
}

pub fn toggle_sound() { @slot.change(it => it.is_muted = not it.is_muted) }
