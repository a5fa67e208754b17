import test_tabs { BrowserTab, css, wait }
import ../playing { Move, play_grudge, sit_down, sit_until, wait_ticks }
import ../rules/helpers { run_to }
import ../rules/onlooker

with test_tabs

fn forecast_on(tab: BrowserTab, ploy: Ploy) -> Text {
  tab.texts(css("#forecast-{ploy.name}")).join("")
}

// A button's forecast should be what pressing it then does.
fn true_forecast(evening: Evening, move: Move) -> Text {
  if evening.slips.any(slip => slip.clue == move.clue) { return "Used" }
  if evening.slips.any(slip => slip.clue.is_ploy and evening.now < slip.at + 30) {
    return "In a moment"
  }

  reach = match move {
    :soup => "kitchen"
    :anthem => "upstairs"
    :coin => "parlor"
  }

  (hearers, guessers) = onlooker.effect_of(move.clue, evening)
  warning = if guessers.is_empty() { "" } else { " {guessers.size} would guess!" }
  "{hearers.size} would hear, in hall and {reach}{warning}"
}

// read_back.tests asks this too, of each evening that it plays.
pub fn expect_true_forecasts(tab: BrowserTab, evening: Evening) {
  expect tab.texts(css(".ploy small")) == Move.all.map(move => true_forecast(evening, move))
}

test "every forecast is what its ploy would do, until the last moment" {
  set_time_limit(120s)
  (number, used) = each((1, Move.anthem), (5, Move.coin))
  tab = sit_until(number, 0)
  var evening = Evening(number)
  while evening.now < 1199 {
    wait_ticks(11)
    run_to(edit evening, evening.now + 11)
    if evening.now == 880 {
      tab.press(used.key)
      evening.try_ploy(used.clue)
    }

    expect_true_forecasts(tab, evening)
  }
}

test "a forecast counts those who would walk in on the ploy" {
  set_time_limit(120s)
  tab = sit_until(3, 920)
  expect forecast_on(tab, :coin) == "5 would hear, in hall and parlor 3 would guess!"
  expect tab.texts(css(".guessed .name")) == ["Mrs. Grubb", "Nell"]
  tab.click("Drop a coin")
  wait_ticks(25)
  expect tab.texts(css(".guessed .name"))
    == ["Mr. Grubb", "Mrs. Grubb", "Big Bertha", "Nell", "Orlando"]
}

test "a forecast warns of a guess that an accident would complete" {
  set_time_limit(120s)
  tab = sit_until(3, 830)
  expect forecast_on(tab, :soup) == "3 would hear, in hall and kitchen 2 would guess!"
}

test "there's no forecast while the King rests" {
  set_time_limit(120s)
  tab = sit_until(3, 640)
  tab.click("Hum the anthem")
  for ticks in [10, 19] {
    wait_ticks(ticks)
    expect Ploy.all.map(ploy => forecast_on(tab, ploy)) == ["In a moment", "Used", "In a moment"]
  }

  wait_ticks(1)
  expect forecast_on(tab, :soup).contains("would hear")
  expect forecast_on(tab, :coin).contains("would hear")
  wait_ticks(50)
  expect forecast_on(tab, :soup) == "4 would hear, in hall and kitchen 1 would guess!"
  expect forecast_on(tab, :coin) == "4 would hear, in hall and parlor 1 would guess!"
}

test "a forecast counts somebody who would pick up three clues on the way" {
  set_time_limit(120s)
  tab = sit_until(375, 783)
  tab.click("Drop a coin")
  wait_ticks(52)
  tab.click("Order soup")
  wait_ticks(37)
  expect forecast_on(tab, :anthem) == "1 would hear, in hall and upstairs 1 would guess!"
  expect tab.count(css("#card-potboy.guessed")) == 0
  tab.click("Hum the anthem")
  wait_ticks(25)
  expect tab.count(css("#card-potboy.guessed")) == 1
}

test "the cloak's button says which seal it would earn, under a demand that stays in sight" {
  tab = play_grudge(2, [(300, "1")])
  wait(1s)
  expect tab.texts(css("#promise")) == ["no seal"]
  for (points, seal) in [("345", "red seal"), ("475", "gold seal")] {
    wait(1s)
    expect tab.texts(css("#stakes")) == [points] and tab.texts(css("#promise")) == [seal]
    expect tab.texts(css("#demand"))
      == ["At least six see the crown, including Big Bertha. Gold at 400."]
  }
}

test "an ordinary evening has no demand, and promises no seal" {
  tab = sit_down(164)
  wait(1s)
  expect tab.count(css("#demand, #promise")) == 0
}
