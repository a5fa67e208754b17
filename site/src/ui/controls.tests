import test_tabs { BrowserTab, css, wait }
import ../playing { play_grudge, sit_down, sit_until, wait_ticks }

with test_tabs

fn forecast_on(tab: BrowserTab, ploy: Ploy) -> Text {
  tab.texts(css("#forecast-{ploy.name}")).join("")
}

test "a forecast counts those who would walk in on the ploy" {
  set_time_limit(120s)
  tab = sit_until(3, 920)
  expect forecast_on(tab, :coin) == "5 would hear, in hall and parlor 3 would guess!"
  expect tab.texts(css(".guessed .name")) == ["Mrs. Grubb", "Nell"]
  tab.click("Drop a coin")
  wait_ticks(25)
  expect tab.texts(css(".guessed .name"))
    == ["Mr. Grubb", "Mrs. Grubb", "Big Bertha", "Nell", "Orlando"]
}

test "a forecast warns of a guess that an accident would complete" {
  set_time_limit(120s)
  tab = sit_until(3, 830)
  expect forecast_on(tab, :soup) == "3 would hear, in hall and kitchen 2 would guess!"
}

test "there's no forecast while the King rests" {
  set_time_limit(120s)
  tab = sit_until(3, 640)
  tab.click("Hum the anthem")
  for ticks in [10, 19] {
    wait_ticks(ticks)
    expect Ploy.all.map(ploy => forecast_on(tab, ploy)) == ["In a moment", "Used", "In a moment"]
  }

  wait_ticks(1)
  expect forecast_on(tab, :soup).contains("would hear")
  expect forecast_on(tab, :coin).contains("would hear")
  wait_ticks(50)
  expect forecast_on(tab, :soup) == "4 would hear, in hall and kitchen 1 would guess!"
  expect forecast_on(tab, :coin) == "4 would hear, in hall and parlor 1 would guess!"
}

test "a forecast counts somebody who would pick up three clues on the way" {
  set_time_limit(120s)
  tab = sit_until(375, 783)
  tab.click("Drop a coin")
  wait_ticks(52)
  tab.click("Order soup")
  wait_ticks(37)
  expect forecast_on(tab, :anthem) == "1 would hear, in hall and upstairs 1 would guess!"
  expect tab.count(css("#card-potboy.guessed")) == 0
  tab.click("Hum the anthem")
  wait_ticks(25)
  expect tab.count(css("#card-potboy.guessed")) == 1
}

test "the cloak's button says which seal it would earn, under a demand that stays in sight" {
  tab = play_grudge(2, [(300, "1")])
  wait(1s)
  expect tab.texts(css("#promise")) == ["no seal"]
  for (points, seal) in [("345", "red seal"), ("475", "gold seal")] {
    wait(1s)
    expect tab.texts(css("#stakes")) == [points] and tab.texts(css("#promise")) == [seal]
    expect tab.texts(css("#demand"))
      == ["At least six see the crown, including Big Bertha. Gold at 400."]
  }
}

test "an ordinary evening has no demand, and promises no seal" {
  tab = sit_down(164)
  wait(1s)
  expect tab.count(css("#demand, #promise")) == 0
}
