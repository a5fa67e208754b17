import ./clues { Clue }
import ./evening { EveningNumber }
import ./helpers { run_to }
import ./onlooker { Onlooker }

test "the captions and the score agree with an onlooker's notes" (
  number: EveningNumber,
  ploys: List<(u8, Clue)>,
  last_wait: u8,
) {
  var evening = Evening(number), notes = Onlooker {}
  for (wait, ploy) in ploys[..min(ploys.size, 3)] + [(last_wait, Clue.ring)] {
    for _ in 0..Int(wait) + 40 {
      evening.tick()
      notes.watch(evening)
    }

    evening.try_ploy(ploy)
  }

  evening.throw_off_cloak()
  var total = 0
  for i, caption in captions(evening) {
    expect caption.misdeeds == notes.deeds_of(caption.who)
    if onlooker.is_in_view(evening.staff[i]) { total += notes.worth_of(evening.staff[i]) }
  }

  expect score(evening) == total
}

test "a King who never takes off his cloak scores nothing" {
  var evening = Evening(1)
  run_to(edit evening, 1200)
  expect score(evening) == 0
  expect captions(evening).all(caption => not caption.saw_crown)
}

test "a slight behind the King's back doesn't promise a bonus" {
  var evening = Evening(3)
  run_to(edit evening, 112)
  cook = evening.staff[Int(Who.cook)]
  expect cook.insult() == some(:dishwater) and worth_of(cook) == 20
}
