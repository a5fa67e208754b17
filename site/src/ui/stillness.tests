// During an evening, the four buttons keep their places and sizes.
import random
import test_tabs { BoundingBox, BrowserTab, css, open_blank_tab, wait }
import ../playing { encloses, middle_of, save_best, sit_down, tap_at, wait_for_tick, wait_ticks }

with test_tabs

fn buttons_of(tab: BrowserTab) -> List<BoundingBox> { tab.bounding_boxes(css(".controls button")) }

test "on a narrow phone, a tap finds the ploy that it was aimed at half a second before" {
  set_time_limit(120s)
  tab = sit_down(3)
  tab.resize(320, 568)
  wait_for_tick(102)
  aim = middle_of(tab.bounding_box(css("#ploy-coin strong")))
  wait(500ms)
  tap_at(tab, aim)
  expect tab.texts(css("#forecast-coin")) == ["Used"]
}

test "on a narrow phone, the buttons hold still at every tick until midnight" {
  set_time_limit(480s)
  tab = sit_down(3)
  (width, height) = each((320, 568), (344, 700))
  tab.resize(width, height)
  wait_for_tick(0)
  first = buttons_of(tab)
  for _ in 1..1200 {
    wait_ticks(1)
    expect buttons_of(tab) == first
  }
}

// The words have least room in these, which are the narrowest of each layout.
const tight_windows: List<(Int, Int)> = [
  (320, 568), (344, 700), (361, 640), (568, 320), (641, 900), (1001, 700), (1059, 600),
]

fn buttons_in(tab: BrowserTab, window: (Int, Int)) -> List<BoundingBox> {
  tab.resize(window.0, window.1)
  buttons = buttons_of(tab)

  // It mustn't hold still by letting its words hang out.
  expect tab.bounding_boxes(css(".reveal :is(strong, small, #stakes)"))
    .all(words => encloses(buttons[3], words))
  buttons
}

test "in any window, the buttons stay where they began, whatever happens at the inn or in another tab" {
  set_time_limit(480s)
  seed = each(0..4)
  var dice = random.new(seed)
  tab = open_blank_tab()
  if seed < 2 { tab.add_touch_screen() }
  tab.visit(
    if seed % 2 == 0 { "/?evening={dice.between(1, 9999)}" } else { "/?grudge={seed * 2 + 1}" }
  )
  tab.click("Turn sound off")
  tab.click("Ask for a table")
  windows =
    tight_windows + List.filled_by(5, _ => (dice.between(320, 1500), dice.between(320, 1000)))
  first = windows.map(window => buttons_in(tab, window))

  for key in ["1", "p", "p", "2", "", "3", ""] {
    wait_ticks(dice.between(60, 160))
    if not key.is_empty() { tab.press(key) }
    if key == "2" { save_best(tab, 1000) }

    wait_ticks(dice.between(0, 30))
    for i, window in windows { expect buttons_in(tab, window) == first[i] }
  }
}

test "a page that has been scrolled stays there, however a ploy is tried" {
  set_time_limit(120s)
  tab = sit_down(3)
  (width, height) = each((320, 568), (568, 320))
  tab.resize(width, height)
  wait(1s)
  tab.scroll_by(css("main"), 0.0, if width < height { 250.0 } else { 50.0 })
  wait(1s)
  first = buttons_of(tab)
  tap_at(tab, middle_of(first[0]))
  wait(4s)
  expect buttons_of(tab) == first
  tab.click("Hum the anthem")
  wait(4s)
  expect buttons_of(tab) == first
  tab.press_in("Drop a coin", "space")
  wait(4s)
  expect buttons_of(tab) == first and tab.texts(css(".ploy small")) == ["Used", "Used", "Used"]
}
