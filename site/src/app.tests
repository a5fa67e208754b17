import test_tabs { becomes_true, css, open_tab, wait }
import ./playing {
  gather_a_crowd, play_evening, save_best, show_me, sit_down, sit_until, wait_for_tick, wait_ticks,
}
import ./rules/evening { Evening }
import ./rules/helpers { run_to }
import ./rules/inn

with test_tabs

test "README.md's first evening comes out as it says" {
  set_time_limit(120s)
  (soup_at, ends_at, time) = each((240, 320, "8:20"), (251, 335, "8:23"))
  tab = play_evening(1, [(soup_at, "1"), (ends_at, "space")])
  expect tab.texts(css(".plaque :is(h2, p)")) == [
    "Osric the Not Amused",
    "At {time} the cloak came off before 6 of the 7 staff, 2 of them mid-insult.",
    "310 your best yet!",
  ]

  expect tab.texts(css(".absent small")) == ["the landlady, safe in the bedchamber"]
  show_me(tab)
  expect tab.texts(css("#score")) == ["480"]
}

test "everyone is drawn where the rules have them" {
  set_time_limit(120s)
  tab = sit_until(1, 200)
  var evening = Evening(1)
  run_to(edit evening, 200)
  for servant in evening.staff {
    at = inn.position_of(servant.place)
    style = tab.attribute(css("#servant-{servant.who.name}"), "style") else ""
    expect style.contains("{at.along + 60}px {520 - at.height}px")
  }
}

test "the clock waits for the player to sit down" {
  tab = open_tab("/")
  tab.click("Turn sound off")
  wait(10s)
  tab.press("1")
  expect tab.texts(css("#time")) == ["7:00"]
  tab.click("Ask for a table")
  wait_for_tick(260)
  expect tab.texts(css("#time")) == ["8:05"]
  expect not tab.is_disabled("Order soup")
}

test "a ploy is spoken aloud, works once, and rests the other two" {
  tab = sit_until(1, 10)
  tab.click("Order soup")
  expect tab.has_text(css("#stage"), "We desire SOUP!")
  tab.press("3")
  expect tab.is_disabled("Drop a coin") and tab.is_disabled("Hum the anthem")
  wait_ticks(30)
  expect tab.texts(css("#forecast-soup")) == ["Used"] and tab.is_disabled("Order soup")
  expect not tab.is_disabled("Drop a coin")
  tab.press("2")
  expect tab.texts(css("#forecast-anthem")) == ["Used"]
}

test "a pause, the rules and a hidden tab each stop the clock" {
  tab = sit_down(1)
  tab.click("Pause")
  wait(5s)
  tab.press("p")
  wait_for_tick(20)
  tab.click("How to play")
  wait(5s)
  tab.click("Very well")
  tab.click("Resume")
  wait_for_tick(20)
  tab.hide()
  wait(5s)
  tab.show()
  wait(5s)
  expect tab.texts(css("#time")) == ["7:10"]
  tab.click("Paused. Carry on")
  wait_for_tick(20)
  expect tab.texts(css("#time")) == ["7:15"]
}

test "the cards, the plates and the buttons all show how things stand" {
  tab = gather_a_crowd()
  expect tab.texts(css(".ledger .worth")) == ["70", "70", "130", "115", "70", "85", "75"]
  expect tab.texts(css(".ledger .room"))
    == ["hall", "gallery", "kitchen", "hall", "gallery", "hall", "gallery"]
  expect tab.texts(css(".ledger .in-view .name"))
    == ["Mr. Grubb", "Mrs. Grubb", "Nell", "Wat", "Orlando", "Dot"]
  expect tab.count(css("#card-potboy .known")) == 3 and tab.count(css("#card-potboy i")) == 5
  expect tab.texts(css(".plate.in-view"))
    == ["Mr. Grubb 70", "Mrs. Grubb 70", "Nell 115", "Wat 70", "Orlando 85", "Dot 75"]
  expect tab.texts(css(".plate.mid-insult")) == ["Nell 115", "Orlando 85", "Dot 75"]
  expect tab.count(css(".bubble.rude")) == 3
  expect tab.texts(css("#witnesses")) == ["6 of 7 would see, 3 mid-insult!"]
  expect tab.texts(css("#stakes")) == ["485"]
  expect tab.texts(css("#forecast-soup *"))
    == ["4 would hear, in hall and kitchen", "1 would guess!"]
  expect tab.texts(css("#forecast-coin *"))
    == ["4 would hear, in hall and parlor", "1 would guess!"]
  expect tab.texts(css(".ticker")) == ["Orlando charged the King to stop playing. +10"]
}

test "one ploy too many, and somebody who was a clue short guesses and makes amends" {
  set_time_limit(120s)
  tab = gather_a_crowd()
  expect tab.count(css(".guessed")) == 0
  tab.click("Order soup")
  wait_ticks(1)
  expect tab.count(css(".inkling")) == 4
  expect tab.texts(css(".guessed .name")) == ["Nell"]
  expect tab.texts(css("#card-barmaid .worth")) == ["90"]
  expect tab.texts(css(".ticker")) == ["Nell noticed the royal “we”. Nell has guessed!"]
  expect becomes_true(15s, () => tab.has_text(css("#stage"), "A hot towel"))
  expect tab.texts(css("#card-barmaid .worth")) == ["60"]
  expect becomes_true(2s, () => tab.texts(css(".ticker")) == ["Nell made amends. −30"])
}

test "a link to an evening that doesn't exist opens some other" {
  tab = open_tab("/?evening={each("0", "10000", "-3", "soup", "")}")
  tab.click("Turn sound off")
  tab.click("Ask for a table")
  wait_for_tick(20)
  expect tab.texts(css("#time")) == ["7:05"]
}

test "the page survives random use" {
  set_time_limit(120s)
  sit_down(3).run_random_steps(60)
}

test "every screen fits a phone, with the King in view and the sound on" {
  set_time_limit(120s)
  tab = open_tab("/?evening=3")
  tab.resize(360, 740)
  expect not tab.overflows_horizontally(css("html"))
  tab.click("Ask for a table")
  wait(5s)
  king = tab.bounding_box(css("#stranger"))
  expect 100.0 < king.x < 200.0 and not tab.overflows_horizontally(css("html"))
  tab.click("Throw off the cloak")
  expect not tab.overflows_horizontally(css("html"))
}

test "a spill stains the cloak, and a rumor is credited to its teller" {
  tab = sit_until(3, 403)
  expect tab.count(css("#soup-stain")) == 0
  wait_ticks(1)
  expect tab.texts(css(".ticker")) == ["Nell poured soup into the royal lap. +30"]
  expect tab.count(css("#soup-stain")) == 1
  wait_ticks(76)
  expect tab.texts(css(".ticker")) == ["Wat told Big Bertha about the portrait."]
}

test "a ploy ends a pause, unless it has been used" {
  tab = sit_down(3)
  wait(1s)
  tab.press("p")
  tab.press("1")
  expect not tab.is_visible("Paused. Carry on")
  tab.press("p")
  tab.press("1")
  expect tab.is_visible("Paused. Carry on")
}

type Screen = welcome | under_way | paused | ending

test "on every screen, Tab reaches all that a mouse can press or scroll" {
  set_time_limit(120s)
  screen = each(Screen.all)
  tab = if screen == :welcome { open_tab("/") } else { sit_down(3) }
  tab.resize(600, 700)
  wait(1s)
  if screen == :paused { tab.press("p") }
  if screen == :ending { tab.press("space") }
  wait(2s)

  var reached = Set<Text>()
  for _ in 0..12 {
    tab.press("tab")
    if tab.count(css("main :focus")) == 1 { reached.add(tab.name_of(css("main :focus"))) }
  }

  expect reached.size == tab.count(css("button:enabled, a[href], #stage"))
}

test "a best score doesn't push the top bar off a phone's screen" {
  set_time_limit(120s)
  tab = sit_down(3)
  tab.resize(360, 640)
  save_best(tab, 485)
  expect tab.is_visible("Best: 485") and not tab.overflows_horizontally(css("html"))
}

test "no screen is wider than its window, even with the longest best score" {
  set_time_limit(120s)
  tab = open_tab("/?evening=3")
  (width, height) = (each(320, 360, 641, 761, 1001), each(640, 800))
  tab.resize(width, height)
  save_best(tab, 1000)
  expect tab.is_visible("Best: 1000") and not tab.overflows_horizontally(css("html"))
  for button in ["Ask for a table", "Pause", "Throw off the cloak", "Copy a link to it"] {
    tab.click(button)
    wait(1.5s)
    expect not tab.overflows_horizontally(css("html"))
  }
}

test "the rules open at their beginning, with the way out in sight" {
  set_time_limit(120s)
  tab = open_tab("/")
  tab.resize(each(320, 844, 1366), each(320, 390, 568, 900))
  tab.click("How to play")
  wait(1s)
  sheet = tab.bounding_box(css("dialog"))
  for target in [css("dialog h2", text: "Endure"), "Very well"] {
    box = tab.bounding_box(target)
    expect sheet.y <= box.y and box.y + box.height <= sheet.y + sheet.height
  }
}
