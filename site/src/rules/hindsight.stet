// What the crown would have scored at every other moment of an evening.
import ./clock { Tick }
import ./evening { Evening }
import ./tableau

pub data Chance { at: Tick, points: Int }

// Plays the evening again with the same ploys, but keeps the cloak on until midnight.
pub fn chances(played: Evening) -> List<Chance> {
  var replay = Evening(played.number)
  var found = List<Chance>()
  while not replay.is_over() {
    found.push(Chance { at: replay.now, points: tableau.stakes(replay) })
    for slip in played.slips {
      if slip.clue.is_ploy and slip.at == replay.now { replay.try_ploy(slip.clue) }
    }

    replay.tick()
  }

  found
}

// If several are as good, this is the earliest.
pub fn best_of(choices: [Chance]) -> Chance? {
  claim (result is none) == choices.is_empty()
  claim if result is some(best) {
    choices.has(best) and (every other in choices { other.points <= best.points })
  }

  choices.max_by(chance => chance.points)
}
