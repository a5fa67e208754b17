import ./clock { Tick }
import ./clues { Clue }
import ./grudges { Occasion }
import ./helpers { run_to }
import ./hindsight

test "a replay is fact up to the very tick at which the evening ended, and no further" (
  occasion: Occasion,
  ploy: Clue,
  times: (Tick, Tick),
) {
  var played = Evening.of(occasion)
  run_to(edit played, times.0)
  played.try_ploy(ploy)
  captions = tableau.captions(hindsight.revealed_at(played, times.1))

  // The evening could have ended at any tick from here on.
  loop {
    for caption in captions {
      expect has_real_guess(caption, played) == is_past(caption.guessed_from.last()?.at, played)
      for misdeed in caption.misdeeds {
        expect is_real_slight(misdeed, played) == is_past(misdeed.at, played)
        expect has_real_amends(misdeed, played) == is_past(misdeed.amended_at, played)
      }
    }

    if played.is_over() { break }
    played.tick()
  }
}

fn is_past(at: Tick?, played: Evening) -> Bool { at is some(tick) and tick <= played.now }
