// What the browser remembers between visits, and the only ways in which that can change.
import json { Json }
import ./evening { Evening }
import ./tableau

pub type Saved { pub readonly best_score: Size = 0, pub readonly is_muted: Bool = false }
  // The best score never falls, and only an evening's score can raise it.
  claim every method { @best_score >= old @best_score }
  claim every method except [record] { @best_score == old @best_score }

pub Saved is Json

pub fn Saved.new() -> Saved { Saved {} }

// Returns whether the evening beat the best score.
pub fn Saved.record(edit self, evening: Evening) -> Bool {
  claim result == (@best_score > old @best_score)
  claim @best_score == max(old @best_score, tableau.score(evening))
  claim @is_muted == old @is_muted

  // An evening that ends with the cloak still on sets no record.
  claim evening.is_revealed or identical(self, old self)

  score = tableau.score(evening)
  if score <= @best_score { return false }
  @best_score = score
  true
}

pub fn Saved.set_muted(edit self, is_muted: Bool) {
  claim @is_muted == is_muted

  @is_muted = is_muted
}
