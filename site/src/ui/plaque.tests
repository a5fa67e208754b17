import test_tabs { css, wait }
import ../playing { play_evening, play_grudge, show_me }

with test_tabs

test "the King's epithet changes at 150 points, and again at 300" {
  set_time_limit(120s)
  (number, ends_at, epithet, score) = each(
    (1, 170, "the Faintly Peeved", "145"),
    (1, 460, "the Rather Put Out", "150"),
    (3, 780, "the Rather Put Out", "295"),
    (3, 825, "the Not Amused", "300"),
  )
  tab = play_evening(number, [(ends_at, "space")])
  expect tab.texts(css(".plaque h2, #score")) == ["Osric {epithet}", score]
}

test "the player's own stamp goes while the chance is up, and comes back" {
  set_time_limit(120s)
  tab = play_grudge(3, [(650, "2"), (680, "space")])
  show_me(tab)
  expect tab.has_text(css("#summary"), "a gold seal") and tab.count(css(".stamp")) == 0
  tab.click("Back to my moment")
  expect tab.attribute(css(".plaque .stamp"), "aria-label") == "A red wax seal"
  wait(1s)
  tab.click("Grudges")
  expect tab.texts(css("#grudge-3 .seal")) == ["red seal"]
}
