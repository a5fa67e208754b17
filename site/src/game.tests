import test_tabs { css, open_tab, wait }
import ./playing { play_grudge, press_at, sit_down_at, wait_for_tick, wait_ticks }

with test_tabs

test "a link opens its grudge, whatever evening it names, and waits" {
  tab = open_tab("/?grudge=2&evening=3")
  wait(5s)
  expect tab.texts(css(".terms > *")) == [
    "Grudge 2: Soup, at once",
    "At least six see the crown, including Big Bertha.",
    "Only the soup. Closes at 8:30. Gold at 400.",
  ]

  expect tab.texts(css("#time")) == ["7:00"] and tab.is_focused("Ask for a table")
}

test "a link to a grudge that doesn't exist gives its ordinary evening" {
  tab = sit_down_at("/?grudge={each("8", "soup", "0", "-2", "2.0", "")}&evening=3")
  press_at(tab, [(50, "space")])
  wait(1s)
  tab.click("Copy a link to it")
  expect tab.texts(css("#score")) == ["90"] and (tab.copied() else "").ends_with("/?evening=3")
}

test "a replay and the copied link keep the grudge, and another evening is an ordinary one" {
  tab = sit_down_at("/?grudge=2&evening=3")
  press_at(tab, [(10, "space")])
  wait(1s)
  tab.click("Copy a link to it")
  expect (tab.copied() else "").ends_with("/?grudge=2")
  tab.click("Replay this one")
  press_at(tab, [(300, "1"), (359, "space")])
  expect tab.texts(css("#score")) == ["445"]
  wait(1s)
  tab.click("Another evening")
  expect tab.texts(css("#closing")) == ["midnight"] and not tab.is_visible("Not tonight")
}

test "a barred ploy says so, and its key does nothing, even during a pause" {
  tab = play_grudge(2, [(100, each("2", "3"))])
  expect tab.texts(css("#forecast-anthem, #forecast-coin")) == ["Not tonight", "Not tonight"]
  expect tab.is_disabled("Hum the anthem") and tab.is_disabled("Drop a coin")
  expect not tab.is_disabled("Order soup")
  tab.press("p")
  paused = tab.screen()
  for key in ["2", "3"] { tab.press(key) }
  wait(5s)
  expect tab.screen() == paused and tab.is_visible("Paused. Carry on")
}

test "closing time takes midnight's place, at the same pace" {
  (number, ticks, closing) = each((2, 360, "8:30"), (4, 720, "10:00"))
  tab = open_tab("/?grudge={number}")
  tab.click("Turn sound off")
  expect tab.has_text(css("main"), "You have until {closing}, {ticks / 10} seconds away.")
  expect not tab.screen().lower_ascii().contains("midnight")
  tab.click("Ask for a table")
  wait_for_tick(ticks - 1)
  expect tab.texts(css("#closing")) == [closing]
    and tab.attribute(css("progress"), "max") == "{ticks}"
  expect tab.count(css("#score")) == 0 and not tab.screen().lower_ascii().contains("midnight")
  wait_ticks(1)
  tab.press("space")
  expect tab.texts(css("#time")) == [closing] and tab.texts(css("#score")) == ["0"]
  expect tab.texts(css("#summary"))
    == ["The inn closed at {closing} with the cloak still on, and nobody ever saw the crown."]
  tab.click("How to play")
  expect not tab.screen().lower_ascii().contains("midnight")
}

test "an ordinary evening still lasts until midnight" {
  expect open_tab("/").has_text(css("main"), "You have until midnight, two minutes away.")
}

test "a grudge survives random use" {
  set_time_limit(120s)
  play_grudge(2, [(300, each("1", "space"))]).run_random_steps(60)
}
