// During an evening, the four buttons keep their places and sizes.
import test_tabs { BoundingBox, BrowserTab, css, wait }
import ../playing { middle_of, sit_down, tap_at }

with test_tabs

fn buttons_of(tab: BrowserTab) -> List<BoundingBox> { tab.bounding_boxes(css(".controls button")) }

test "on a narrow phone, a tap finds the ploy that it was aimed at half a second before" {
  set_time_limit(120s)
  tab = sit_down(3)
  tab.resize(320, 568)
  wait(10.25s)
  aim = middle_of(tab.bounding_box(css("#ploy-coin strong")))
  wait(500ms)
  tap_at(tab, aim)
  expect tab.texts(css("#forecast-coin")) == ["Used"]
}

test "on a narrow phone, the buttons hold still at every tick until midnight" {
  set_time_limit(480s)
  tab = sit_down(3)
  (width, height) = each((320, 568), (344, 700))
  tab.resize(width, height)
  wait(50ms)
  first = buttons_of(tab)
  for _ in 1..1200 {
    wait(100ms)
    expect buttons_of(tab) == first
  }
}
