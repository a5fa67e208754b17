// What the crown would have scored and earned at every other moment of an evening.
import ./clock { Tick }
import ./evening { Evening }
import ./seals { Seal }
import ./tableau

pub data Chance { at: Tick, points: Int, seal: Seal? = none }

// Plays the evening again with the same ploys, but keeps the cloak on until closing.
pub fn chances(played: Evening) -> List<Chance> {
  // The chart has every moment before closing, and promises just what showing that moment gives.
  claim result.size == played.closes_at()
  claim every i, chance in result {
    shown = revealed_at(played, chance.at)
    chance.at == i
      and chance.points == tableau.score(shown)
      and chance.points == tableau.captions(shown).sum(caption => caption.points)
      and chance.seal == seals.seal_of(shown)
  }

  var replay = Evening.of(played.occasion())
  var found = List<Chance>()
  while not replay.is_over() {
    invariant identical(replay, replayed(played, replay.now))
    invariant found.size == replay.now and not replay.is_revealed
    invariant every i, chance in found {
      chance.at == i
        and chance.points == tableau.score(revealed_at(played, chance.at))
        and chance.seal == seals.seal_of(revealed_at(played, chance.at))
    }

    found.push(Chance {
      at: replay.now,
      points: tableau.stakes(replay),
      seal: seals.seal_at_stake(replay),
    })

    replay = moved_on(replay, played)
  }

  found
}

// Plays the evening again with the same ploys, and throws off the cloak at this tick.
pub fn revealed_at(played: Evening, at: Tick) -> Evening {
  claim identical(result, revealed(replayed(played, at)))
  claim result.occasion() == played.occasion()
  claim if at < played.closes_at() { result.is_revealed and result.now == at }

  // It has no ploy that the player didn't try, or hadn't tried yet.
  claim every slip in result.slips {
    not slip.clue.is_ploy or (played.slips.has(slip) and slip.at < at)
  }

  var replay = Evening.of(played.occasion())
  for tick in 0..at {
    invariant identical(replay, replayed(played, tick))

    replay = moved_on(replay, played)
  }

  revealed(replay)
}

fn revealed(take replay: Evening) -> Evening {
  replay.throw_off_cloak()
  replay
}

// The replay after this many ticks. The chart and the picture agree because both follow this.
spec fn replayed(played: Evening, ticks: Int) -> Evening {
  if ticks <= 0 {
    Evening.of(played.occasion())
  } else {
    moved_on(replayed(played, ticks - 1), played)
  }
}

// Tries whatever ploy the player tried at this tick, and goes on to the next.
fn moved_on(take replay: Evening, played: Evening) -> Evening {
  for slip in played.slips {
    if slip.clue.is_ploy and slip.at == replay.now { replay.try_ploy(slip.clue) }
  }

  replay.tick()
  replay
}

// A chance counts as missed unless the player's own reveal scored and earned the same.
pub fn was_missed(best: Chance, played: Evening) -> Bool {
  not (played.is_revealed
    and tableau.score(played) == best.points
    and seals.seal_of(played) == best.seal)
}

// In a grudge, only a chance of a seal counts. If several are as good, this is the earliest.
pub fn best_of(choices: [Chance], needs_seal: Bool) -> Chance? {
  claim (result is none) == (every choice in choices { needs_seal and choice.seal is none })
  claim if result is some(best) {
    choices.has(best)
      and (not needs_seal or best.seal is not none)
      and (every other in choices {
        (needs_seal and other.seal is none) or other.points <= best.points
      })
  }

  choices
    .filter(chance => not needs_seal or chance.seal is not none)
    .max_by(chance => chance.points)
}

// The first and last ticks of each unbroken run of chances that would have earned a seal.
pub fn sealed_stretches(choices: [Chance]) -> List<(Tick, Tick)> {
  var stretches = List<(Tick, Tick)>()
  for chance in choices.filter(chance => chance.seal is not none) {
    if stretches.last() is some((_, last)) and last + 1 == chance.at {
      stretches[stretches.size - 1].1 = chance.at
    } else {
      stretches.push((chance.at, chance.at))
    }
  }

  stretches
}
