import ./helpers { played }

test "a grudge keeps its best seal, and the others are left alone" {
  var collection = Collection()
  for (ends_at, kept) in [
    (150, none),
    (200, some(Seal.red)),
    (1150, some(Seal.red)),
    (865, some(Seal.gold)),
    (200, some(Seal.gold)),
    (1200, some(Seal.gold)),
  ] {
    collection.record(played(:grudge(:horse), [], ends_at))
    expect Grudge.all.map(grudge => collection.seal_for(grudge))
      == [kept, none, none, none, none, none, none]
  }
}

fn next_after(current: Grudge, sealed: [Int]) -> Int? {
  best = Map.of(sealed, number => (Grudge.all[number - 1], Seal.red))
  Collection { best }.next_unsealed(current)?.number()
}

expect next_after(:full_house, [1, 2, 7]) == 3
expect next_after(:soup_at_once, [3]) == 4
expect next_after(:red_handed, [1, 2, 4, 5, 6, 7]) == 3
expect next_after(:horse, [1, 2, 3, 4, 5, 6, 7]) is none
