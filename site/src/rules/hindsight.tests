import ./clues { Clue }
import ./evening { EveningNumber }
import ./helpers { run_to }

test "hindsight gives what a reveal really scores, earlier or later" (
  number: EveningNumber,
  ploy: Clue,
  waits: (u8, u8),
) {
  var played = Evening(number)
  run_to(edit played, waits.0)
  var early = copy played
  played.try_ploy(ploy)
  run_to(edit played, played.now + waits.1)
  var late = copy played
  run_to(edit late, late.now + 300)

  early.throw_off_cloak()
  played.throw_off_cloak()
  late.throw_off_cloak()
  found = chances(played)
  for evening in [early, played, late] {
    expect found[evening.now] == Chance { at: evening.now, points: tableau.score(evening) }
  }
}
