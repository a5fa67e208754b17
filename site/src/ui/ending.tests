import test_tabs { BoundingBox, BrowserTab, css, wait }
import ../playing {
  boxes_of, can_tab_to, encloses, gather_a_crowd, play_evening, play_grudge, press_at, show_me,
  sit_down, window_of,
}

with test_tabs

test "the tableau stays frozen, whatever is pressed" {
  tab = gather_a_crowd()
  tab.press("space")
  expect tab.is_disabled("Another evening")
  wait(2s)
  frozen = tab.screen()
  for key in ["space", "enter", "1", "p"] { tab.press(key) }
  wait(200s)
  expect tab.screen() == frozen and tab.texts(css("#score")) == ["485"]
}

test "at midnight it's too late to score, and the rumors are still credited" {
  set_time_limit(120s)
  tab = play_evening(3, [(640, "2"), (680, "1"), (1210, "space")])
  expect tab.is_visible("Osric the Forever Incognito") and tab.texts(css("#score")) == ["0"]
  expect tab.count(css(".witness")) == 0 and tab.count(css(".absent")) == 7
  expect tab.count(css("#majesty")) == 0
  expect tab.texts(css("#caption-landlady .guess"))
    == ["Guessed at 10:40, from the portrait, the anthem, the royal “we” (told by Orlando)."]
}

test "a stray press on the way in doesn't end the evening, but one while paused does" {
  tab = sit_down(3)
  tab.press("space")
  wait(1s)
  tab.click("Pause")
  expect tab.count(css("#score")) == 0
  tab.press("space")
  expect tab.count(css("#score")) == 1
}

test "the tableau is in sight after a reveal on a phone that's held sideways" {
  set_time_limit(120s)
  tab = sit_down(3)
  tab.resize(844, 390)
  wait(1s)
  tab.press("space")
  wait(2s)
  expect encloses(window_of(844, 390), tab.bounding_box(css("#majesty")))
}

test "a reveal shows the whole picture and the score, in any window, however it was scrolled" {
  set_time_limit(120s)
  (width, height) = each((320, 568), (640, 360), (844, 390), (960, 600), (1100, 420), (1366, 650))
  tab = sit_down(3)
  tab.resize(width, height)
  wait(1s)
  if each(false, true) { tab.scroll_by(css("main"), 0.0, 2000.0) }
  tab.press("space")
  wait(2s)
  for part in [".frame", "#score"] {
    expect encloses(window_of(width, height), tab.bounding_box(css(part)))
  }

  expect not tab.overflows_horizontally(css("html"))
}

fn plaque_of(tab: BrowserTab) -> List<Text> { tab.texts(css(".plaque :is(h2, p)")) }

// These are in the cast's order: Mr. and Mrs. Grubb, Big Bertha, Nell, Wat, Orlando and Dot.
fn points_on_cards(tab: BrowserTab) -> List<Text> {
  ["innkeeper", "landlady", "cook", "barmaid", "potboy", "minstrel", "maid"].flat_map(
    name => tab.texts(css("#caption-{name} .points"))
  )
}

fn caught_on_cards(tab: BrowserTab) -> List<Text> {
  tab.texts(css("article:has(.caught) h3")).sorted()
}

// All that stays with the player's own ending, whichever picture is up.
fn surroundings_of(tab: BrowserTab) -> List<Text> {
  tab.texts(css("#time, #best, #outcome, .again, figure"))
    + [tab.attribute(css("polygon.past"), "points") else ""]
}

test "the missed chance takes the place of the picture, the plaque and the cards, and no more" {
  set_time_limit(120s)
  tab = play_evening(3, [(1150, "space")])
  expect tab.texts(css("#score")) == ["240"] and not tab.is_visible("Back to my moment")
  wait(900ms)
  expect tab.is_disabled("Show me")
  wait(100ms)
  before = surroundings_of(tab)
  tab.click("Show me")
  expect plaque_of(tab) == [
    "Your best chance",
    "At 10:04 the cloak would have come off before 6 of the 7 staff, 3 of them mid-insult.",
    "545 points",
  ]

  expect points_on_cards(tab) == ["70", "0", "130", "115", "95", "85", "50"]
  expect caught_on_cards(tab) == ["Nell", "Orlando", "Wat"]
  expect tab.texts(css("#picture .plate.mid-insult")) == ["Nell 115", "Wat 95", "Orlando 85"]
  expect tab.texts(css(".absent small")) == ["the landlady, safe in the parlor"]
  charges = tab.texts(css("#caption-innkeeper li"))
  expect charges.size == 3
  expect ["spoons", "rent", "horse"].all(word => charges.any(charge => charge.contains(word)))
  expect tab.count(css("#caption-innkeeper :is(s, .guess)")) == 0
  expect tab.texts(css("#time, #best")) == ["11:47", "Best: 240"] and surroundings_of(tab) == before
}

test "the player's own ending comes back as it was, by keyboard too, and looking earns nothing" {
  set_time_limit(120s)
  tab = play_evening(3, [(1150, "space")])
  wait(1s)
  own = (tab.screen(), tab.texts(css("#picture")))
  tab.click("Show me")
  chance = (tab.screen(), tab.texts(css("#picture")))
  tab.click("Back to my moment")
  expect tab.texts(css(".total, #caption-innkeeper .points")) == ["240 your best yet!", "50"]
  expect tab.has_text(css("#caption-innkeeper s"), "spoons")
  expect tab.has_text(css("#caption-innkeeper"), "drain")
  expect tab.has_text(css("#caption-innkeeper .guess"), "Guessed at 11:10")

  for key in ["enter", "enter", "space"] {
    for (button, ending) in [("Show me", chance), ("Back to my moment", own)] {
      expect can_tab_to(tab, button)
      tab.press(key)
      expect tab.is_focused(css(".plaque"))

      // A key that's pressed twice does nothing more.
      tab.press(key)
      expect (tab.screen(), tab.texts(css("#picture"))) == ending
    }
  }

  tab.reload()
  expect tab.texts(css("#best")) == ["Best: 240"]
}

test "the chance has the ploys up to then, and a replay from it starts afresh" {
  set_time_limit(120s)
  tab = play_evening(3, [(640, "2"), (1000, "3"), (1100, "space")])
  expect tab.texts(css("#score")) == ["10"]
  show_me(tab)
  expect tab.has_text(css("#summary"), "At 10:04")
  expect tab.texts(css("#score, #caption-potboy .points")) == ["520", "70"]
  expect tab.texts(css("#caption-landlady small")) == ["the landlady, safe in the loft"]

  wait(1s)
  tab.click("Replay this one")
  expect tab.texts(css("#time")) == ["7:00"]
  expect tab.texts(css(".ploy small")).count(forecast => forecast.contains("would hear")) == 3
  press_at(tab, [(1150, "space")])
  expect tab.texts(css(".total")) == ["240 your best yet!"]
  expect not tab.is_visible("Back to my moment")
}

test "a grudge's chance names its seal, but doesn't stamp it, earn it or change the ruling" {
  set_time_limit(120s)
  tab = play_grudge(5, [(860, "3"), (947, "space")])
  expect tab.texts(css("#score")) == ["730"] and tab.count(css(".guess")) == 4
  wait(1s)
  tab.click("Show a hint")
  before = surroundings_of(tab)
  tab.click("Show me")
  expect plaque_of(tab) == [
    "Your best chance",
    "At 10:49 the cloak would have come off before 7 of the 7 staff, 2 of them mid-insult. "
      + "That would have earned a gold seal.",
    "720 points",
  ]

  expect tab.count(css(".witness")) == 7 and caught_on_cards(tab) == ["Orlando", "Wat"]
  expect tab.count(css(".stamp, .guess")) == 0 and surroundings_of(tab) == before
  expect tab.texts(css("#outcome :is(h3, li)"))
    == ["No seal", "Big Bertha, Nell, Orlando and Dot had guessed."]

  wait(1s)
  for _ in 0..2 {
    tab.click("Grudges")
    expect tab.texts(css("#grudge-5 .seal")) == ["no seal yet"]
    tab.reload()
  }
}

test "after closing time, the chance is bright and crowned, and the player's own picture stays dim" {
  tab = play_grudge(2, [(300, "1"), (360, "space")])
  show_me(tab)
  expect tab.count(css(".revealed #majesty")) == 1 and tab.texts(css("#score")) == ["495"]
  expect tab.has_text(css("#summary"), "At 8:25") and tab.has_text(css("#summary"), "a gold seal")
  expect caught_on_cards(tab) == ["Dot", "Mr. Grubb", "Mrs. Grubb", "Nell", "Orlando"]

  tab.click("Back to my moment")
  expect tab.count(css(".revealed, #majesty")) == 0 and tab.texts(css("#score")) == ["0"]
  wait(1s)
  tab.click("Grudges")
  expect tab.count(css("#best")) == 0 and tab.texts(css("#grudge-2 .seal")) == ["no seal yet"]
}

fn expect_picture_in_sight(tab: BrowserTab, window: BoundingBox) {
  wait(1s)
  picture = tab.bounding_box(css("#picture svg"))
  expect encloses(window, picture) and encloses(window, tab.bounding_box(css(".plaque")))
  expect boxes_of(tab, ".bubble rect").all(bubble => encloses(picture, bubble))
  expect not tab.overflows_horizontally(css("html"))
}

test "each press brings the picture into sight, with its plaque, and with every bubble whole" {
  set_time_limit(480s)
  tab = play_evening(3, [(1150, "space")])
  wait(2s)
  for (width, height) in [(390, 844), (568, 320), (320, 568), (1366, 650)] {
    tab.resize(width, height)
    window = window_of(width, height)
    for (button, score) in [("Show me", "545"), ("Show me", "545"), ("Back to my moment", "240")] {
      tab.scroll_by(css("main"), 0.0, 5000.0)
      expect not encloses(window, tab.bounding_box(css("#picture svg")))
      tab.click(button)
      expect_picture_in_sight(tab, window)
      expect tab.texts(css("#score")) == [score]
      expect score == "240" or tab.count(css(".bubble")) == 3
    }
  }
}
