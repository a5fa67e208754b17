// What the crown would have scored and earned at every other moment of an evening.
import ./clock { Tick }
import ./evening { Evening }
import ./seals { Seal }
import ./tableau

pub data Chance { at: Tick, points: Int, seal: Seal? = none }

// Plays the evening again with the same ploys, but keeps the cloak on until closing.
pub fn chances(played: Evening) -> List<Chance> {
  var replay = Evening.of(played.occasion())
  var found = List<Chance>()
  while not replay.is_over() {
    found.push(Chance {
      at: replay.now,
      points: tableau.stakes(replay),
      seal: seals.seal_at_stake(replay),
    })

    for slip in played.slips {
      if slip.clue.is_ploy and slip.at == replay.now { replay.try_ploy(slip.clue) }
    }

    replay.tick()
  }

  found
}

// In a grudge, only a chance of a seal counts. If several are as good, this is the earliest.
pub fn best_of(choices: [Chance], needs_seal: Bool) -> Chance? {
  claim (result is none) == (every choice in choices { needs_seal and choice.seal is none })
  claim if result is some(best) {
    choices.has(best)
      and (not needs_seal or best.seal is not none)
      and (every other in choices {
        (needs_seal and other.seal is none) or other.points <= best.points
      })
  }

  choices
    .filter(chance => not needs_seal or chance.seal is not none)
    .max_by(chance => chance.points)
}

// The first and last ticks of each unbroken run of chances that would have earned a seal.
pub fn sealed_stretches(choices: [Chance]) -> List<(Tick, Tick)> {
  var stretches = List<(Tick, Tick)>()
  for chance in choices.filter(chance => chance.seal is not none) {
    if stretches.last() is some((_, last)) and last + 1 == chance.at {
      stretches[stretches.size - 1].1 = chance.at
    } else {
      stretches.push((chance.at, chance.at))
    }
  }

  stretches
}
