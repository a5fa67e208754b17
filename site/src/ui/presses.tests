// A press does what its button or key said when it was aimed, whatever the staff do meanwhile.
import test_tabs { BrowserTab, css, wait }
import ../playing { middle_of, play_grudge, point_to, sit_down }

with test_tabs

// The mouse goes down on these words, and comes up a tick later, when they've gone.
fn click_as_words_go(tab: BrowserTab, selector: Str, words: Str) {
  tab.resize(1366, 768)
  expect tab.has_text(css(selector), words)
  point_to(tab, middle_of(tab.bounding_box(css(selector))))
  tab.pointer_down()
  wait(100ms)
  expect tab.count(css(selector, showing: words)) == 0
  tab.pointer_up()
}

test "a click on the cloak counts, though a seal comes within reach under it" {
  set_time_limit(120s)
  tab = play_grudge(7, [(790, "3")])
  wait(3.9s)
  click_as_words_go(tab, "#promise", "no seal")
  expect tab.texts(css("#score, #outcome h3")) == ["730", "Gold seal!"]
}

test "a click on the cloak counts, though an insult ends under it" {
  set_time_limit(120s)
  tab = sit_down(3)
  wait(74.45s)
  click_as_words_go(tab, "#witnesses b", "1 mid-insult!")
  expect tab.texts(css("#score")) == ["470"]
}

test "a click on a ploy counts, though its warning goes from under it" {
  set_time_limit(120s)
  tab = sit_down(3)
  wait(98.75s)
  click_as_words_go(tab, "#forecast-coin b", "1 would guess!")
  expect tab.texts(css("#forecast-coin")) == ["Used"]
}
