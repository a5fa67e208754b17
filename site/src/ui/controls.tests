import test_tabs { BrowserTab, css, wait }
import ../playing { play_grudge, sit_down }

with test_tabs

fn forecast_on(tab: BrowserTab, ploy: Ploy) -> Text {
  tab.texts(css("#forecast-{ploy.name}")).join("")
}

test "a forecast counts those who would walk in on the ploy" {
  set_time_limit(120s)
  tab = sit_down(3)
  wait(92.05s)
  expect forecast_on(tab, :coin) == "5 would hear, in hall and parlor 3 would guess!"
  expect tab.texts(css(".guessed .name")) == ["Mrs. Grubb", "Nell"]
  tab.click("Drop a coin")
  wait(2.5s)
  expect tab.texts(css(".guessed .name"))
    == ["Mr. Grubb", "Mrs. Grubb", "Big Bertha", "Nell", "Orlando"]
}

test "a forecast warns of a guess that an accident would complete" {
  set_time_limit(120s)
  tab = sit_down(3)
  wait(83.05s)
  expect forecast_on(tab, :soup) == "3 would hear, in hall and kitchen 2 would guess!"
}

test "there's no forecast while the King rests" {
  set_time_limit(120s)
  tab = sit_down(3)
  wait(64.05s)
  tab.click("Hum the anthem")
  for pause in [1s, 1.9s] {
    wait(pause)
    expect Ploy.all.map(ploy => forecast_on(tab, ploy)) == ["In a moment", "Used", "In a moment"]
  }

  wait(100ms)
  expect forecast_on(tab, :soup).contains("would hear")
  expect forecast_on(tab, :coin).contains("would hear")
  wait(5s)
  expect forecast_on(tab, :soup) == "4 would hear, in hall and kitchen 1 would guess!"
  expect forecast_on(tab, :coin) == "4 would hear, in hall and parlor 1 would guess!"
}

test "a forecast counts somebody who would pick up three clues on the way" {
  set_time_limit(120s)
  tab = sit_down(375)
  wait(78.35s)
  tab.click("Drop a coin")
  wait(5.2s)
  tab.click("Order soup")
  wait(3.7s)
  expect forecast_on(tab, :anthem) == "1 would hear, in hall and upstairs 1 would guess!"
  expect tab.count(css("#card-potboy.guessed")) == 0
  tab.click("Hum the anthem")
  wait(2.5s)
  expect tab.count(css("#card-potboy.guessed")) == 1
}

test "the cloak's button says which seal it would earn, under a demand that stays in sight" {
  tab = play_grudge(2, [(300, "1")])
  wait(1s)
  expect tab.texts(css("#promise")) == ["no seal"]
  for (points, seal) in [("345", "red seal"), ("475", "gold seal")] {
    wait(1s)
    expect tab.texts(css("#stakes")) == [points] and tab.texts(css("#promise")) == [seal]
    expect tab.texts(css("#demand"))
      == ["At least six see the crown, including Big Bertha. Gold at 400."]
  }
}

test "an ordinary evening has no demand, and promises no seal" {
  tab = sit_down(164)
  wait(1s)
  expect tab.count(css("#demand, #promise")) == 0
}
