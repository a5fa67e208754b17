import ./clues { Clue }
import ./evening { EveningNumber }
import ./grudges { Grudge, Occasion }
import ./helpers { run_to }

test "hindsight gives what a reveal really scores, earlier or later" (
  number: EveningNumber,
  ploy: Clue,
  waits: (u8, u8),
) {
  var played = Evening(number)
  run_to(edit played, waits.0)
  var early = copy played
  played.try_ploy(ploy)
  run_to(edit played, played.now + waits.1)
  var late = copy played
  run_to(edit late, late.now + 300)

  early.throw_off_cloak()
  played.throw_off_cloak()
  late.throw_off_cloak()
  found = chances(played)
  for evening in [early, played, late] {
    expect found[evening.now] == Chance { at: evening.now, points: tableau.score(evening) }
  }
}

test "in a grudge, hindsight marks just the moments at which a reveal earns a seal" (
  grudge: Grudge,
  ploy: Clue,
  wait: Tick,
) {
  ploy_at = wait % grudge.closes_at
  found = chances(helpers.played(:grudge(grudge), [(ploy, ploy_at)], ploy_at))
  stretches = sealed_stretches(found)
  expect found.size == grudge.closes_at

  var evening = Evening.of(:grudge(grudge))
  for at, chance in found {
    if at == ploy_at { evening.try_ploy(ploy) }
    var revealed = copy evening
    revealed.throw_off_cloak()
    seal = seals.seal_of(revealed)
    expect chance == Chance { at, points: tableau.score(revealed), seal }
    expect stretches.any(((first, last)) => first <= at <= last) == (seal is not none)
    evening.tick()
  }
}

test "the best chance is the earliest of the highest that count" {
  choices = [
    Chance { at: 4, points: 300, seal: :red },
    Chance { at: 5, points: 700 },
    Chance { at: 6, points: 500, seal: :red },
    Chance { at: 7, points: 700 },
    Chance { at: 8, points: 500, seal: :red },
  ]
  expect best_of(choices, true)?.at == 6 and best_of(choices, false)?.at == 5
  expect best_of(choices[1..2], true) is none
}

fn due_before(tick: Int, ploys: [(Clue, Int)]) -> List<(Clue, Int)> {
  ploys.filter(((_, at)) => at < tick).sorted_by(((_, at)) => at)
}

test "the best chance is shown just as if the player had taken it, and scores what the chart said" (
  occasion: Occasion,
  times: (Tick, Tick, Tick),
  ends_at: Tick,
) {
  tried = due_before(ends_at, [(:soup, times.0), (:anthem, times.1), (:coin, times.2)])
  played = helpers.played(occasion, tried, ends_at)
  best = best_of(chances(played), played.grudge is not none) else return
  shown = revealed_at(played, best.at)

  taken = helpers.played(occasion, due_before(best.at, tried), best.at)
  expect shown.is_revealed and shown.now == best.at and not was_missed(best, taken)
  expect shown.slips == taken.slips and tableau.captions(shown) == tableau.captions(taken)
  expect tableau.score(shown) == best.points and seals.seal_of(shown) == best.seal
  expect tableau.captions(shown).sum(caption => caption.points) == best.points
}

// The soup is ordered from 8:00 to 8:02, and the cloak comes off from 8:20 to 8:23.
test "README.md's first evening has the same points at every tick that it allows" {
  soup_at = each(240..252)
  for ends_at in 320..336 {
    played = helpers.played(:ordinary(1), [(:soup, soup_at)], ends_at)
    captions = tableau.captions(played)
    expect captions.map(caption => caption.points) == [30, 0, 105, 50, 40, 55, 30]
    expect captions.filter(caption => caption.caught_at is not none).map(caption => caption.who)
      == [:cook, :minstrel]
    expect captions[1].room == :bedchamber
    expect best_of(chances(played), false) is some(best)
      and best.points == 480
      and best.at > ends_at
  }
}
