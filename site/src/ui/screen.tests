import test_tabs { BoundingBox, BrowserTab, css, open_tab, wait }
import ../playing { boxes_of, encloses, sit_down }

with test_tabs

const phones: List<(Int, Int)> = [(568, 320), (640, 360), (667, 375), (844, 390), (932, 430)]

// The picture is 1,432 units wide and 550 high. At 844 by 390 it used to be 304 pixels high.
const least_scale = 304.0 / 550.0

fn window_of(width: Int, height: Int) -> BoundingBox {
  BoundingBox { x: 0.0, y: 0.0, width: F64(width), height: F64(height) }
}

// Everything that the player needs is in the window, and nothing is on top of anything else.
fn expect_all_in_sight(tab: BrowserTab, window: BoundingBox) {
  buttons = tab.bounding_boxes(css(".controls button"))
  expect buttons.size == 4 and buttons.all(button => button.height >= 44.0)
  stage = tab.bounding_box(css("#stage"))
  parts = buttons + [stage, tab.bounding_box(css("#time"))] + boxes_of(tab, ".tools > *")
  for i, part in parts {
    expect encloses(window, part) and not parts[..i].any(other => other.overlaps(part))
  }

  for i, button in [".ploy:nth-child(1)", ".ploy:nth-child(2)", ".ploy:nth-child(3)", ".reveal"] {
    expect boxes_of(tab, "{button} :is(strong, small, span, b)")
      .all(words => encloses(buttons[i], words))
  }

  // The walls run from the gallery's ceiling to the hall's floor, and are 692 units across.
  walls = tab.bounding_box(css("#walls"))
  scale = walls.width / 692.0
  rooms = BoundingBox { ..walls, x: walls.x + 26.0 * scale, width: 640.0 * scale }
  expect encloses(stage, rooms) and scale > least_scale - 0.0001
  expect not tab.overflows_horizontally(css("html"))
}

test "a sideways phone shows the inn and the buttons together" {
  set_time_limit(120s)
  tab = open_tab("/?evening=3")
  tab.store(:local, "king-orders-soup", `{"best_score":` + each("0", "1000") + `,"is_muted":true}`)
  for (width, height) in phones {
    tab.resize(width, height)
    expect encloses(window_of(width, height), tab.bounding_box("Ask for a table"))
  }

  tab.click("Ask for a table")
  wait(40.05s)
  for (width, height) in phones {
    tab.resize(width, height)
    expect_all_in_sight(tab, window_of(width, height))
  }
}

test "turning the phone loses nothing, and leaves the King and the buttons in sight" {
  set_time_limit(120s)
  tab = sit_down(3)
  tab.resize(390, 844)
  wait(40.05s)
  tab.scroll_by(css("main"), 0.0, 2000.0)
  tab.resize(844, 390)
  wait(24s)
  expect tab.texts(css("#time")) == ["9:40"]
  expect_all_in_sight(tab, window_of(844, 390))
  tab.click("Hum the anthem")
  wait(8s)
  tab.click("Throw off the cloak")
  expect tab.texts(css("#score")) == ["485"]
}
