import test_tabs { css, wait }
import ../playing { encloses, gather_a_crowd, play_evening, sit_down, window_of }

with test_tabs

test "the tableau captions each person, and only witnesses score" {
  tab = gather_a_crowd()
  tab.click("Throw off the cloak")
  expect tab.texts(css("#score")) == ["485"]
  expect tab.is_visible("Osric the Terrible")
  expect tab.texts(css("#summary"))
    == ["At 10:00 the cloak came off before 6 of the 7 staff, 3 of them mid-insult."]
  expect tab.texts(css(".witness h3"))
    == ["Mrs. Grubb", "Mr. Grubb", "Orlando", "Dot", "Nell", "Wat"]
  expect tab.texts(css(".witness .points")) == ["70", "70", "85", "75", "115", "70"]
  expect tab.texts(css("#caption-minstrel li")) == [
    "7:23 Did an impression of the King 20",
    "8:12 Sang that the King is a pudding in a hat 30",
    "9:58 Charged the King to stop playing 10",
    "Caught mid-insult! 25",
  ]

  expect tab.texts(css(".absent small")) == ["the cook, safe in the kitchen"]
  expect tab.texts(css(".absent .points")) == ["0"]
  expect tab.count(css(".absent li")) == 5 and tab.count(css(".absent b")) == 0
  expect tab.count(css("#majesty")) == 1 and tab.count(css("#stranger")) == 0
  expect tab.count(css(".frame .recoiling")) == 6 and tab.count(css(".plate")) == 6
}

test "the King's epithet changes at 150 points, and again at 300" {
  set_time_limit(120s)
  (number, ends_at, epithet, score) = each(
    (1, 170, "the Faintly Peeved", "145"),
    (1, 460, "the Rather Put Out", "150"),
    (3, 780, "the Rather Put Out", "295"),
    (3, 825, "the Not Amused", "300"),
  )
  tab = play_evening(number, [(ends_at, "space")])
  expect tab.texts(css(".plaque h2, #score")) == ["Osric {epithet}", score]
}

test "amends are struck out and score nothing, and a guess shows its evidence" {
  tab = play_evening(3, [(640, "2"), (680, "1"), (750, "space")])
  expect tab.texts(css("#caption-barmaid li")) == [
    "7:09 Declared the King not her table 10",
    "8:07 Served the King a thumb in his soup 20",
    "8:41 Poured soup into the royal lap made amends at 10:07",
    "9:27 Filled the King's mug with dregs 20",
  ]

  expect tab.texts(css("#caption-barmaid .points")) == ["50"]
  expect tab.texts(css("#caption-barmaid .guess"))
    == ["Guessed at 9:50, from the portrait, the gold in the hood, the royal “we”, the wave."]
}

test "the tableau stays frozen, whatever is pressed" {
  tab = gather_a_crowd()
  tab.press("space")
  expect tab.is_disabled("Another evening")
  wait(2s)
  frozen = tab.screen()
  for key in ["space", "enter", "1", "p"] { tab.press(key) }
  wait(200s)
  expect tab.screen() == frozen and tab.texts(css("#score")) == ["485"]
}

test "at midnight it's too late to score, and the rumors are still credited" {
  set_time_limit(120s)
  tab = play_evening(3, [(640, "2"), (680, "1"), (1210, "space")])
  expect tab.is_visible("Osric the Forever Incognito") and tab.texts(css("#score")) == ["0"]
  expect tab.count(css(".witness")) == 0 and tab.count(css(".absent")) == 7
  expect tab.count(css("#majesty")) == 0
  expect tab.texts(css("#caption-landlady .guess"))
    == ["Guessed at 10:40, from the portrait, the anthem, the royal “we” (told by Orlando)."]
}

test "a stray press on the way in doesn't end the evening, but one while paused does" {
  tab = sit_down(3)
  tab.press("space")
  wait(1s)
  tab.click("Pause")
  expect tab.count(css("#score")) == 0
  tab.press("space")
  expect tab.count(css("#score")) == 1
}

test "the tableau is in sight after a reveal on a phone that's held sideways" {
  set_time_limit(120s)
  tab = sit_down(3)
  tab.resize(844, 390)
  wait(1s)
  tab.press("space")
  wait(2s)
  expect encloses(window_of(844, 390), tab.bounding_box(css("#majesty")))
}

test "a reveal shows the whole picture and the score, in any window, however it was scrolled" {
  set_time_limit(120s)
  (width, height) = each((320, 568), (640, 360), (844, 390), (960, 600), (1100, 420), (1366, 650))
  tab = sit_down(3)
  tab.resize(width, height)
  wait(1s)
  if each(false, true) { tab.scroll_by(css("main"), 0.0, 2000.0) }
  tab.press("space")
  wait(2s)
  for part in [".frame", "#score"] {
    expect encloses(window_of(width, height), tab.bounding_box(css(part)))
  }

  expect not tab.overflows_horizontally(css("html"))
}
