import ./evening { Evening }
import ./helpers { run_to }
import ./seals

// Whether there are eleven ticks in a row, a second from first to last, at which a reveal earns
// gold.
fn has_golden_second(take evening: Evening) -> Bool {
  var in_a_row = 0
  while not evening.is_over() and in_a_row < 11 {
    var revealed = copy evening
    revealed.throw_off_cloak()
    in_a_row = if seals.seal_of(revealed) == some(:gold) { in_a_row + 1 } else { 0 }
    evening.tick()
  }

  in_a_row == 11
}

test "following a hint, at any tick of its stretch, leaves an unbroken second of gold" {
  grudge = each(Grudge.all)
  var evening = Evening.of(:grudge(grudge))
  match hint_for(grudge) {
    :no_ploy => expect has_golden_second(evening)
    :try_ploy(ploy, from, minutes) => for tick in from..from + 4 * minutes {
      run_to(edit evening, tick)
      expect evening.can_try(ploy)
      var hinted = copy evening
      hinted.try_ploy(ploy)
      expect has_golden_second(hinted)
    }
  }
}

test "only the horse can be won in gold with no ploy" {
  expect Grudge.all.filter(grudge => has_golden_second(Evening.of(:grudge(grudge)))) == [:horse]
}
