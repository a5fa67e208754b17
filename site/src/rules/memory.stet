// What the browser remembers between visits, and the only ways in which that can change.
import json { Json }
import ./evening { Evening }
import ./tableau

pub type Saved { pub readonly best_score: Size = 0, pub readonly is_muted: Bool = false }
  // The best score never falls, and only an evening's score can raise it.
  claim every method { @best_score >= old @best_score }
  claim every method except [record] { @best_score == old @best_score }

pub Saved is Json

pub fn Saved.new() -> Saved { Saved {} }

pub fn Saved.record(edit self, evening: Evening) {
  claim @best_score == max(old @best_score, tableau.score(evening))
  claim @is_muted == old @is_muted

  // An evening that ends with the cloak still on sets no record.
  claim evening.is_revealed or identical(self, old self)

  @best_score = max(@best_score, tableau.score(evening))
}

pub fn Saved.toggle_sound(edit self) {
  claim @is_muted != old @is_muted

  @is_muted = not @is_muted
}
