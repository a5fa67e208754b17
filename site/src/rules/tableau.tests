import ./clues { Clue }
import ./evening { EveningNumber }
import ./helpers { run_to }
import ./inn

// An onlooker writes down what they see each person begin, and never looks at a conscience.
data Onlooker { deeds: List<(Who, Misdeed)> = [] }

fn Onlooker.watch(edit self, evening: Evening) {
  for servant in evening.staff {
    if servant.stage is :on_the_way { continue }
    match servant.errand {
      :slight(slight) => {
        if @deeds.any(((_, deed)) => deed.slight == slight) { continue }
        @deeds.push((servant.who, Misdeed { slight, at: evening.now }))
      }
      :amends(slight) => for edit seen in @deeds {
        if seen.1.slight == slight and seen.1.amended_at is none { seen.1.amended_at = evening.now }
      }
      else => {}
    }
  }
}

test "the captions and the score agree with an onlooker's notes" (
  number: EveningNumber,
  ploys: List<(u8, Clue)>,
  last_wait: u8,
) {
  var evening = Evening(number), onlooker = Onlooker {}
  for (wait, ploy) in ploys[..min(ploys.size, 3)] + [(last_wait, Clue.ring)] {
    for _ in 0..Int(wait) + 40 {
      evening.tick()
      onlooker.watch(evening)
    }

    evening.try_ploy(ploy)
  }

  evening.throw_off_cloak()
  var total = 0
  for i, caption in captions(evening) {
    deeds = onlooker.deeds.filter(((who, _)) => who == caption.who).map(((_, deed)) => deed)
    expect caption.misdeeds == deeds
    if not 320 < inn.position_of(evening.staff[i].place).along < 960 { continue }
    total += deeds.filter(deed => deed.amended_at is none).sum(deed => deed.slight.points)
    if evening.staff[i].insult() is not none { total += 25 }
  }

  expect score(evening) == total
}

test "a King who never takes off his cloak scores nothing" {
  var evening = Evening(1)
  run_to(edit evening, 1200)
  expect score(evening) == 0
  expect captions(evening).all(caption => not caption.saw_crown)
}

test "a slight behind the King's back doesn't promise a bonus" {
  var evening = Evening(3)
  run_to(edit evening, 112)
  cook = evening.staff[Int(Who.cook)]
  expect cook.insult() == some(:dishwater) and worth_of(cook) == 20
}
