// A click does what its button said when it was aimed, whatever the staff do meanwhile.
import random
import test_tabs { BrowserTab, becomes_true, css }
import ../playing { middle_of, play_grudge, point_to, sit_down_at, sit_until, wait_ticks }

with test_tabs

// The mouse goes down on these words, and comes up a tick later, when they've gone.
fn click_as_words_go(tab: BrowserTab, selector: Str, words: Str) {
  tab.resize(1366, 768)
  expect tab.has_text(css(selector), words)
  point_to(tab, middle_of(tab.bounding_box(css(selector))))
  tab.pointer_down()
  wait_ticks(1)
  expect tab.count(css(selector, showing: words)) == 0
  tab.pointer_up()
}

test "a click on the cloak counts, though a seal comes within reach under it" {
  set_time_limit(480s)
  tab = play_grudge(7, [(790, "3")])
  wait_ticks(39)
  click_as_words_go(tab, "#promise", "no seal")
  expect tab.texts(css("#score, #outcome h3")) == ["730", "Gold seal!"]
}

test "a click on the cloak counts, though an insult ends under it" {
  set_time_limit(480s)
  tab = sit_until(3, 744)
  click_as_words_go(tab, "#witnesses b", "1 mid-insult!")
  expect tab.texts(css("#score")) == ["470"]
}

test "a click on a ploy counts, though its warning goes from under it" {
  set_time_limit(480s)
  tab = sit_until(3, 987)
  click_as_words_go(tab, "#forecast-coin b", "1 would guess!")
  expect tab.texts(css("#forecast-coin")) == ["Used"]
}

// The mouse goes down on some part of the button, and stays down for as long as it takes the button
// to lose a part, or for five seconds. The last part is the likeliest to go, so it's often chosen.
fn click_slowly(tab: BrowserTab, button: Str, edit dice: random.Rng) {
  inside = css("{button} :is(strong, span, small, b)")
  parts = tab.bounding_boxes(inside)
  part = if dice.chance(0.7) { parts.last() } else { dice.choice(parts) }
  point_to(tab, middle_of(part else panic("a button has words")))
  tab.pointer_down()
  _ = becomes_true(5s, () => tab.count(inside) < parts.size)
  tab.pointer_up()
}

test "a slow click on any part of any move's button makes that move" {
  set_time_limit(480s)
  var dice = random.new(each(0..8))
  tab = sit_down_at(
    "/?{dice.choice(["grudge=1", "grudge=7", "evening={dice.between(1, 9999)}"]) else ""}"
  )
  wait_ticks(dice.between(100, 700))
  var ploys: List<Text> = ["soup", "anthem", "coin"]
  dice.shuffle(edit ploys)
  for ploy in ploys {
    click_slowly(tab, "#ploy-{ploy}", edit dice)
    expect tab.texts(css("#forecast-{ploy}")) == ["Used"]
    wait_ticks(31)
  }

  click_slowly(tab, ".reveal", edit dice)
  expect tab.count(css("#majesty")) == 1
}
