// Goes to and fro between the player's own ending and the chance that they missed.
import test_tabs { BoundingBox, BrowserTab, css, wait }
import ../playing {
  boxes_of, can_tab_to, encloses, play_evening, play_grudge, press_at, show_me, window_of,
}

with test_tabs

fn plaque_of(tab: BrowserTab) -> List<Text> { tab.texts(css(".plaque :is(h2, p)")) }

// These are in the cast's order: Mr. and Mrs. Grubb, Big Bertha, Nell, Wat, Orlando and Dot.
fn points_on_cards(tab: BrowserTab) -> List<Text> {
  ["innkeeper", "landlady", "cook", "barmaid", "potboy", "minstrel", "maid"].flat_map(
    name => tab.texts(css("#caption-{name} .points"))
  )
}

fn caught_on_cards(tab: BrowserTab) -> List<Text> {
  tab.texts(css("article:has(.caught) h3")).sorted()
}

// All that stays with the player's own ending, whichever picture is up.
fn surroundings_of(tab: BrowserTab) -> List<Text> {
  tab.texts(css("#time, #best, #outcome, .again, figure"))
    + [tab.attribute(css("polygon.past"), "points") else ""]
}

test "the missed chance takes the place of the picture, the plaque and the cards, and no more" {
  set_time_limit(120s)
  tab = play_evening(3, [(1150, "space")])
  expect tab.texts(css("#score")) == ["240"] and not tab.is_visible("Back to my moment")
  wait(900ms)
  expect tab.is_disabled("Show me")
  wait(100ms)
  before = surroundings_of(tab)
  tab.click("Show me")
  expect plaque_of(tab) == [
    "Your best chance",
    "At 10:04 the cloak would have come off before 6 of the 7 staff, 3 of them mid-insult.",
    "545 points",
  ]

  expect points_on_cards(tab) == ["70", "0", "130", "115", "95", "85", "50"]
  expect caught_on_cards(tab) == ["Nell", "Orlando", "Wat"]
  expect tab.texts(css("#picture .plate.mid-insult")) == ["Nell 115", "Wat 95", "Orlando 85"]
  expect tab.texts(css(".absent small")) == ["the landlady, safe in the parlor"]
  charges = tab.texts(css("#caption-innkeeper li"))
  expect charges.size == 3
  expect ["spoons", "rent", "horse"].all(word => charges.any(charge => charge.contains(word)))
  expect tab.count(css("#caption-innkeeper :is(s, .guess)")) == 0
  expect tab.texts(css("#time, #best")) == ["11:47", "Best: 240"] and surroundings_of(tab) == before
}

test "the player's own ending comes back as it was, by keyboard too, and looking earns nothing" {
  set_time_limit(120s)
  tab = play_evening(3, [(1150, "space")])
  wait(1s)
  own = (tab.screen(), tab.texts(css("#picture")))
  tab.click("Show me")
  chance = (tab.screen(), tab.texts(css("#picture")))
  tab.click("Back to my moment")
  expect tab.texts(css(".total, #caption-innkeeper .points")) == ["240 your best yet!", "50"]
  expect tab.has_text(css("#caption-innkeeper s"), "spoons")
  expect tab.has_text(css("#caption-innkeeper"), "drain")
  expect tab.has_text(css("#caption-innkeeper .guess"), "Guessed at 11:10")

  for key in ["enter", "enter", "space"] {
    for (button, ending) in [("Show me", chance), ("Back to my moment", own)] {
      expect can_tab_to(tab, button)
      tab.press(key)
      expect tab.is_focused(css(".plaque"))

      // A key that's pressed twice does nothing more.
      tab.press(key)
      expect (tab.screen(), tab.texts(css("#picture"))) == ending
    }
  }

  tab.reload()
  expect tab.texts(css("#best")) == ["Best: 240"]
}

test "the chance has the ploys up to then, and a replay from it starts afresh" {
  set_time_limit(120s)
  tab = play_evening(3, [(640, "2"), (1000, "3"), (1100, "space")])
  expect tab.texts(css("#score")) == ["10"]
  show_me(tab)
  expect tab.has_text(css("#summary"), "At 10:04")
  expect tab.texts(css("#score, #caption-potboy .points")) == ["520", "70"]
  expect tab.texts(css("#caption-landlady small")) == ["the landlady, safe in the loft"]

  wait(1s)
  tab.click("Replay this one")
  expect tab.texts(css("#time")) == ["7:00"]
  expect tab.texts(css(".ploy small")).count(forecast => forecast.contains("would hear")) == 3
  press_at(tab, [(1150, "space")])
  expect tab.texts(css(".total")) == ["240 your best yet!"]
  expect not tab.is_visible("Back to my moment")
}

test "a grudge's chance names its seal, but doesn't stamp it, earn it or change the ruling" {
  set_time_limit(120s)
  tab = play_grudge(5, [(860, "3"), (947, "space")])
  expect tab.texts(css("#score")) == ["730"] and tab.count(css(".guess")) == 4
  wait(1s)
  tab.click("Show a hint")
  before = surroundings_of(tab)
  tab.click("Show me")
  expect plaque_of(tab) == [
    "Your best chance",
    "At 10:49 the cloak would have come off before 7 of the 7 staff, 2 of them mid-insult. "
      + "That would have earned a gold seal.",
    "720 points",
  ]

  expect tab.count(css(".witness")) == 7 and caught_on_cards(tab) == ["Orlando", "Wat"]
  expect tab.count(css(".stamp, .guess")) == 0 and surroundings_of(tab) == before
  expect tab.texts(css("#outcome :is(h3, li)"))
    == ["No seal", "Big Bertha, Nell, Orlando and Dot had guessed."]

  wait(1s)
  for _ in 0..2 {
    tab.click("Grudges")
    expect tab.texts(css("#grudge-5 .seal")) == ["no seal yet"]
    tab.reload()
  }
}

test "the player's own stamp goes while the chance is up, and comes back" {
  set_time_limit(120s)
  tab = play_grudge(3, [(650, "2"), (680, "space")])
  show_me(tab)
  expect tab.has_text(css("#summary"), "a gold seal") and tab.count(css(".stamp")) == 0
  tab.click("Back to my moment")
  expect tab.attribute(css(".plaque .stamp"), "aria-label") == "A red wax seal"
  wait(1s)
  tab.click("Grudges")
  expect tab.texts(css("#grudge-3 .seal")) == ["red seal"]
}

test "after closing time, the chance is bright and crowned, and the player's own picture stays dim" {
  tab = play_grudge(2, [(300, "1"), (360, "space")])
  show_me(tab)
  expect tab.count(css(".revealed #majesty")) == 1 and tab.texts(css("#score")) == ["495"]
  expect tab.has_text(css("#summary"), "At 8:25") and tab.has_text(css("#summary"), "a gold seal")
  expect caught_on_cards(tab) == ["Dot", "Mr. Grubb", "Mrs. Grubb", "Nell", "Orlando"]

  tab.click("Back to my moment")
  expect tab.count(css(".revealed, #majesty")) == 0 and tab.texts(css("#score")) == ["0"]
  wait(1s)
  tab.click("Grudges")
  expect tab.count(css("#best")) == 0 and tab.texts(css("#grudge-2 .seal")) == ["no seal yet"]
}

test "a chance that was still to come is shown too" {
  tab = play_evening(3, [(640, "2"), (738, "space")])
  show_me(tab)
  expect tab.texts(css("figcaption"))
    == ["Had you waited a moment longer, you'd have scored 520 points."]
  expect tab.texts(css(".total")) == ["520 points"]
}

test "there's nothing to show if no moment was better, or none would have earned a seal" {
  set_time_limit(120s)
  (tab, words) = match each(1, 2, 3) {
    1 => (play_evening(3, [(739, "space")]), "No moment of this evening")
    2 => (play_grudge(7, [(790, "3"), (830, "space")]), "No moment that earns a seal")
    else => (play_grudge(3, [(1000, "space")]), "no moment would have earned a seal")
  }

  wait(1s)
  expect tab.has_text(css("figcaption"), words) and tab.count(css("figure button")) == 0
}

fn expect_picture_in_sight(tab: BrowserTab, window: BoundingBox) {
  wait(1s)
  picture = tab.bounding_box(css("#picture svg"))
  expect encloses(window, picture) and encloses(window, tab.bounding_box(css(".plaque")))
  expect boxes_of(tab, ".bubble rect").all(bubble => encloses(picture, bubble))
  expect not tab.overflows_horizontally(css("html"))
}

test "each press brings the picture into sight, with its plaque, and with every bubble whole" {
  set_time_limit(480s)
  tab = play_evening(3, [(1150, "space")])
  wait(2s)
  for (width, height) in [(390, 844), (568, 320), (320, 568), (1366, 650)] {
    tab.resize(width, height)
    window = window_of(width, height)
    for (button, score) in [("Show me", "545"), ("Show me", "545"), ("Back to my moment", "240")] {
      tab.scroll_by(css("main"), 0.0, 5000.0)
      expect not encloses(window, tab.bounding_box(css("#picture svg")))
      tab.click(button)
      expect_picture_in_sight(tab, window)
      expect tab.texts(css("#score")) == [score]
      expect score == "240" or tab.count(css(".bubble")) == 3
    }
  }
}
