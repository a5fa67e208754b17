import test_tabs { BrowserTab, css, wait }
import ../playing { can_tab_to, middle_of, play_evening, play_grudge, point_to, press_at, tap_at }

with test_tabs

fn tap_twice(tab: BrowserTab, button: Str, gap: Duration) {
  spot = middle_of(tab.bounding_box(button))
  tap_at(tab, spot)
  wait(gap)
  tap_at(tab, spot)
}

test "a slow second tap on Back to my moment leaves the player's own ending up" {
  set_time_limit(480s)
  tab = play_evening(3, [(1150, "space")])
  tab.resize(390, 844)
  wait(2s)
  tab.tap("Show me")
  wait(2s)
  tap_twice(tab, "Back to my moment", 600ms)
  expect tab.texts(css("#score")) == ["240"]
  wait(2s)
  tab.tap("Replay this one")
  expect tab.texts(css("#time")) == ["7:00"]
}

test "a slow second tap on Show me leaves both pictures to be seen" {
  set_time_limit(120s)
  tab = play_grudge(2, [(300, "1"), (310, "space")])
  tab.resize(390, 844)
  wait(2s)
  tab.scroll_by(css("main"), 0.0, 5000.0)
  tap_twice(tab, "Show me", 500ms)
  expect tab.texts(css("#score")) == ["495"]
  tab.tap("Back to my moment")
  expect tab.texts(css("#score")) == ["280"]
}

test "a double click on Show me doesn't press the button that the scroll brings under it" {
  set_time_limit(240s)
  tab = play_grudge(2, [(300, "1"), (310, "space")])
  wait(2s)

  // On some of these phones, that's "Another evening".
  for height in 760..860 by 20 {
    tab.resize(390, height)
    tab.scroll_by(css("main"), 0.0, 5000.0)
    tab.double_click("Show me")
    expect tab.texts(css(".plaque h2")) == ["Your best chance"]
  }
}

test "for a second after the picture is switched, no tap or click on any button leaves the ending" {
  set_time_limit(240s)
  tab = if each(true, false) {
    play_grudge(2, [(300, "1"), (310, "space")])
  } else {
    play_evening(1, [(160, "space")])
  }

  tab.resize(1366, 1400)
  goes_back = each(true, false)
  var pressed = 0
  loop {
    // The second is counted from the latest switch.
    wait(1s)
    tab.click("Show me")
    wait(600ms)
    tab.click(if goes_back { "Back to my moment" } else { "Show me" })
    button = tab.bounding_boxes(css(".ending button")).get(pressed / 2) else break
    wait(950ms)
    if pressed % 2 == 0 {
      tap_at(tab, middle_of(button))
    } else {
      point_to(tab, middle_of(button))
      tab.pointer_down()
      tab.pointer_up()
    }

    // The list of grudges would be one tap from leaving.
    expect tab.count(css("#picture")) == 1 and tab.count(css("dialog")) == 0
    pressed += 1
  }

  expect pressed >= 10
  wait(1s)
  tab.click("Replay this one")
  expect tab.count(css("#picture")) == 0
}

test "every button waits as an ending opens, but the link and the hint don't wait after a switch" {
  set_time_limit(120s)
  tab = play_grudge(2, [(300, "1"), (310, "space")])
  tab.resize(1366, 1400)
  wait(500ms)
  expect tab.count(css(".ending button")) == 7 and tab.count(css(".ending button:disabled")) == 7
  wait(2s)
  tab.click("Show me")
  wait(600ms)
  tab.click("Copy a link to it")
  expect tab.texts(css("#score, #copied"))
    == ["495", "Copied. Whoever opens it gets this same grudge."]
  tab.click("Show me")
  wait(600ms)
  tab.click("Show a hint")
  expect tab.has_text(css("#hint"), "Try the soup") and tab.texts(css("#score")) == ["495"]
  tab.click("Hide the hint")
  expect not tab.has_text(css("#outcome"), "Try the soup") and tab.texts(css("#score")) == ["495"]
}

test "a key needs no aim, so it can leave the ending straight after a switch" {
  tab = play_evening(1, [(160, "space")])
  wait(1s)
  tab.press_in("Show me", "enter")
  expect can_tab_to(tab, "Replay this one")
  tab.press("enter")
  expect tab.texts(css("#time")) == ["7:00"]
}

test "a switch's second doesn't run on into the next ending, which gets a whole second of its own" {
  set_time_limit(120s)
  tab = play_evening(1, [(160, "space")])
  wait(1s)
  tab.click("Show me")
  tab.press_in("Replay this one", "enter")
  press_at(tab, [(4, "space")])
  wait(950ms)
  expect tab.count(css(".ending button:enabled")) == 0
  wait(50ms)
  expect tab.count(css(".ending button:is(:disabled, .dimmed)")) == 0
  tab.click("Show me")
  expect tab.texts(css(".dimmed")) == ["Another evening", "Replay this one", "Grudges"]
}
