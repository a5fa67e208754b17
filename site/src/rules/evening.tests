import ./helpers { run_to }
import ./inn

test "a ploy changes nothing for anyone whom it never reaches" (
  number: EveningNumber,
  wait: u8,
  ploy: Clue,
) {
  var quiet = Evening(number)
  run_to(edit quiet, Int(wait) * 3)
  var noisy = copy quiet
  noisy.try_ploy(ploy)

  var is_reached = Who.all.map(_ => false)
  for _ in 0..300 {
    quiet.tick()
    noisy.tick()
    for i, servant in noisy.staff {
      if servant.suspicion != quiet.staff[i].suspicion { is_reached[i] = true }
      expect is_reached[i]
        or (servant.place, servant.errand) == (quiet.staff[i].place, quiet.staff[i].errand)
    }
  }
}

test "each ploy is noticed in the hall and in its own part of the inn" (number: EveningNumber) {
  heard_in: List<(Clue, List<inn.Room>)> = [
    (:soup, [:hall, :kitchen]),
    (:coin, [:hall, :parlor]),
    (:anthem, [:hall, :loft, :gallery, :bedchamber]),
  ]
  for (ploy, rooms) in heard_in {
    var evening = Evening(number)
    run_to(edit evening, 100)
    expected = evening.staff.map(servant => rooms.has(servant.room()))
    evening.try_ploy(ploy)
    evening.tick()
    expect evening.staff.map(servant => servant.suspicion.knows(ploy)) == expected
  }
}

test "gossip spreads the clues until people guess" {
  var evening = Evening(1)
  evening.try_ploy(:soup)
  run_to(edit evening, clock.midnight)
  expect evening.staff.any(servant => servant.suspicion.leads.any(lead => lead.source is :told(_)))
  expect evening.staff.any(servant => servant.has_guessed())
}

test "each ploy works once, with a rest in between, and an accident can't be staged" {
  var evening = Evening(1)
  expect not evening.can_try(:ring)
  evening.try_ploy(:soup)
  run_to(edit evening, 29)
  expect not evening.can_try(:coin)
  evening.tick()
  expect evening.can_try(:coin) and not evening.can_try(:soup)
}

test "the reveal stops the clock, and midnight stops the reveal" {
  var early = Evening(1), late = Evening(1)
  run_to(edit early, 300)
  early.throw_off_cloak()
  early.tick()
  expect early.now == 300 and early.is_revealed and not early.can_try(:soup)
  run_to(edit late, 5000)
  late.throw_off_cloak()
  expect late.now == clock.midnight and not late.is_revealed
}

test "a clue is passed on only after two seconds, so it can't cross the inn at once" (
  number: EveningNumber,
) {
  var evening = Evening(number)
  evening.try_ploy(:anthem)
  run_to(edit evening, 700)
  for lead in evening.staff.flat_map(servant => servant.suspicion.leads) {
    :told(teller) = lead.source else continue
    known = evening.staff[Int(teller)].suspicion.leads
    expect known.any(own => own.clue == lead.clue and own.at + 20 <= lead.at)
  }
}

test "each of the five accidents happens once, before midnight" (number: EveningNumber) {
  slips = Evening(number).slips
  expect slips.map(slip => slip.clue.name).sorted()
    == ["clink", "ermine", "portrait", "ring", "wave"]
  expect slips.all(slip => slip.at + clues.slip_length <= clock.midnight)
}
