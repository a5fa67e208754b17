// The best seal that the player has earned in each grudge.
import json { Json }
import ./evening { Evening }
import ./grudges { Grudge }
import ./seals { Seal }

pub type Collection { best: Map<Grudge, Seal> = Map() }
  // No seal is ever lowered or lost.
  claim every method {
    every grudge: Grudge { rank(@best.get(grudge)) >= rank(old @best.get(grudge)) }
  }

pub Collection is Json

spec fn rank(seal: Seal?) -> Int {
  match seal {
    none => 0
    some(:red) => 1
    some(:gold) => 2
  }
}

pub fn Collection.new() -> Collection { Collection {} }

pub fn Collection.seal_for(self, grudge: Grudge) -> Seal? { @best.get(grudge) }

pub fn Collection.record(edit self, evening: Evening) {
  // The evening's own grudge gets the better of its two seals, and the others are left alone.
  claim every grudge: Grudge {
    earned = if evening.grudge == some(grudge) { rank(seals.seal_of(evening)) } else { 0 }
    rank(@seal_for(grudge)) == max(rank(old @seal_for(grudge)), earned)
  }

  grudge = evening.grudge else return
  seal = seals.seal_of(evening) else return
  if @seal_for(grudge) != some(:gold) { @best[grudge] = seal }
}

// This wraps round, so it's `current` itself if that's the only one left.
pub fn Collection.next_unsealed(self, current: Grudge) -> Grudge? {
  claim (result is none) == (every grudge: Grudge { @seal_for(grudge) is not none })
  claim if result is some(next) {
    @seal_for(next) is none
      and (every other: Grudge {
        @seal_for(other) is not none or steps_to(next, current) <= steps_to(other, current)
      })
  }

  unsealed = Grudge.all.filter(grudge => @seal_for(grudge) is none)
  unsealed.first_where(grudge => grudge.number() > current.number()) else unsealed.first()
}

spec fn steps_to(grudge: Grudge, from: Grudge) -> Int {
  if Int(grudge) > Int(from) { Int(grudge) - Int(from) } else { Int(grudge) + 7 - Int(from) }
}
