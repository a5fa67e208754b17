import ./clues { Clue }

fn after(take servant: Servant, ticks: Tick) -> Servant {
  for now in 1..=ticks { servant = servant.carried_on(now) }
  servant
}

fn with_clues(take servant: Servant, count: Int) -> Servant {
  for clue in Clue.all[..count] { servant.learn(Lead { clue, source: :noticed, at: 0 }) }
  servant
}

test "left alone, everyone piles up slights and nobody is sorry" (seed: u16) {
  for who in Who.all {
    servant = after(Servant(who, seed), clock.midnight)
    expect servant.conscience.misdeeds.size >= 1
    expect servant.conscience.misdeeds.all(misdeed => misdeed.stands())
  }
}

test "one ploy brings anybody to the nearest view of the King, to insult him or stare" (
  who: Who,
  seed: u16,
) {
  var servant = with_clues(Servant(who, seed), 1)
  viewpoint = inn.nearest_view_of_king(servant.place)
  for now in 1..=100 {
    if servant.stage is :on_the_way { servant = servant.carried_on(now) }
  }

  has_a_slight_for_it = Slight.all.any(slight => slight.owner == who and slight.room == viewpoint)
  expect servant.room() == viewpoint and servant.sees_king()
  expect if has_a_slight_for_it {
    servant.insult() is not none
  } else {
    servant.errand == :stare(viewpoint)
  }
}

test "whoever guesses breaks off in the middle of an insult" {
  var servant = with_clues(Servant(:barmaid, 1), 3)
  while servant.insult() is none { servant = servant.carried_on(1) }
  servant.learn(Lead { clue: :wave, source: :told(:cook), at: 2 })
  expect servant.errand == :realize and servant.insult() is none
  expect servant.conscience.misdeeds.size == 1
}

test "whoever guesses makes amends for everything, and then grovels" (who: Who, seed: u16) {
  rude = after(Servant(who, seed), 600)
  sorry = after(with_clues(rude, who.wits), clock.midnight)
  expect sorry.conscience.misdeeds.size == rude.conscience.misdeeds.size
  expect sorry.conscience.guilt() == 0 and sorry.errand == :grovel
}

test "an accident that isn't enough to guess by leaves the routine as it was" (
  who: Who,
  seed: u16,
) {
  var servant = Servant(who, seed)
  servant.learn(Lead { clue: :ring, source: :noticed, at: 0 })
  expect after(servant, 400).conscience == after(Servant(who, seed), 400).conscience
}

test "the cook fishes the sock out of the pot in the kitchen, out of the King's sight" {
  rude = after(Servant(:cook, 3), 720)
  expect rude.conscience.has(:sock)
  var cook = with_clues(rude, Who.cook.wits)
  while cook.errand != :amends(:sock) or cook.stage is :on_the_way { cook = cook.carried_on(721) }
  expect cook.room() == :kitchen and not cook.sees_king()
}
