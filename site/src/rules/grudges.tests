import ./clues { Lead }
import ./conscience { Misdeed }
import ./errands { Errand }
import ./evening { Evening }
import ./inn { Place }
import ./servant { Servant, Stage }

test "the grudges have the terms that the owner set" {
  terms = Grudge.all.map(grudge => {
    ploys = Clue.all.filter(clue => Evening.of(:grudge(grudge)).can_try(clue))
    names = ploys.map(ploy => ploy.name).join("+")
    closing = clock.time_of_day(grudge.closes_at)
    "{grudge.number()} {grudge.title} {grudge.evening} {names} {closing} {grudge.gold}"
  })

  expect terms == [
    "1 The horse 4 soup+coin+anthem 12:00 650",
    "2 Soup, at once 164 soup 8:30 400",
    "3 Red-handed 136 anthem 12:00 600",
    "4 Spare the boy 144 coin 10:00 425",
    "5 None the wiser 28 soup+coin+anthem 12:00 650",
    "6 Too late for sorry 33 soup+coin+anthem 12:00 550",
    "7 Full house 199 soup+coin+anthem 12:00 675",
  ]
}

fn state_of(servant: Servant) -> (Place, Errand, Stage, List<Misdeed>, List<Lead>) {
  (
    servant.place,
    servant.errand,
    servant.stage,
    servant.conscience.misdeeds,
    servant.suspicion.leads,
  )
}

test "until closing, a grudge plays as its ordinary evening does with the allowed presses" (
  grudge: Grudge,
  soup_at: Tick,
  coin_at: Tick,
  anthem_at: Tick,
) {
  var set = Evening.of(:grudge(grudge)), ordinary = Evening(grudge.evening)
  while ordinary.now < grudge.closes_at {
    expect not set.is_over()
    for (ploy, at) in [(Clue.soup, soup_at), (Clue.coin, coin_at), (Clue.anthem, anthem_at)] {
      if at % grudge.closes_at != set.now { continue }
      set.try_ploy(ploy)
      if grudge.allows(ploy) { ordinary.try_ploy(ploy) }
    }

    set.tick()
    ordinary.tick()
    expect (set.now, set.slips) == (ordinary.now, ordinary.slips)
    expect set.staff.map(state_of) == ordinary.staff.map(state_of)
  }

  set.tick()
  set.throw_off_cloak()
  expect set.is_over() and set.now == grudge.closes_at and not set.is_revealed
}
