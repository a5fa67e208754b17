import ./clues { Clue }
import ./helpers { played, run_to }

fn outcome(grudge: Grudge, ploys: [(Clue, Int)], ends_at: Int) -> (Int, Seal?, List<Shortfall>) {
  evening = played(:grudge(grudge), ploys, ends_at)
  (tableau.score(evening), seal_of(evening), shortfalls(grudge, evening))
}

test "the horse must be sold, and not bought back, when Mr. Grubb sees the crown" {
  expect outcome(:horse, [], 150) == (65, none, [:missed_by([:innkeeper])])
  expect outcome(:horse, [], 200) == (250, :red, [])
  expect outcome(:horse, [], 865) == (710, :gold, [])
  expect outcome(:horse, [], 1150) == (120, none, [:horse_amended(1075)])
  expect outcome(:horse, [], 4) == (0, none, [:missed_by([:innkeeper]), :horse_unsold])
}

test "the soup must bring six and Big Bertha, before closing" {
  expect outcome(:soup_at_once, [(:soup, 300)], 310).1 is none
  expect outcome(:soup_at_once, [(:soup, 300)], 320) == (345, :red, [])
  expect outcome(:soup_at_once, [(:soup, 300)], 330) == (475, :gold, [])
  expect outcome(:soup_at_once, [(:soup, 300)], 359) == (445, :gold, [])
  expect outcome(:soup_at_once, [(:soup, 300)], 360)
    == (0, none, [:few_witnesses(0, 6), :missed_by([:cook])])
}

test "four must be caught" {
  expect outcome(:red_handed, [(:anthem, 650)], 678) == (545, none, [:few_caught(3, 4)])
  expect outcome(:red_handed, [(:anthem, 650)], 680) == (580, :red, [])
  expect outcome(:red_handed, [(:anthem, 650)], 690) == (670, :gold, [])
}

test "Wat alone must miss the crown" {
  expect outcome(:spare_the_boy, [(:coin, 500)], 530)
    == (415, none, [:seen_by(:potboy), :missed_by([:landlady])])
  expect outcome(:spare_the_boy, [(:coin, 670)], 700) == (465, :gold, [])
}

test "one guess anywhere spoils even a better score" {
  expect outcome(:none_the_wiser, [(:coin, 860)], 943) == (720, :gold, [])
  expect outcome(:none_the_wiser, [(:coin, 860)], 947)
    == (730, none, [:guessed([:cook, :barmaid, :minstrel, :maid])])
}

test "five witnesses must have guessed, and exactly the gold mark earns gold" {
  expect outcome(:too_late, [(:soup, 870)], 871) == (520, :red, [])
  expect outcome(:too_late, [(:soup, 870)], 900) == (550, :gold, [])
  expect outcome(:too_late, [(:soup, 870)], 902) == (350, none, [:few_guessers(3, 4, 5)])
}

test "a full house needs Orlando too" {
  expect outcome(:full_house, [(:coin, 790)], 829) == (570, none, [:missed_by([:minstrel])])
  expect outcome(:full_house, [(:coin, 790)], 830) == (730, :gold, [])
}

test "an ordinary evening earns no seal, though its grudge would" {
  var evening = Evening(136)
  run_to(edit evening, 650)
  evening.try_ploy(:anthem)
  run_to(edit evening, 690)
  expect seal_at_stake(evening) is none
  evening.throw_off_cloak()
  expect tableau.score(evening) == 670 and seal_of(evening) is none
}
