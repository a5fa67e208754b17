import test_tabs { BoundingBox, BrowserTab, css, open_blank_tab, open_tab, wait }
import ../playing {
  boxes_of, encloses, play_evening, play_grudge, press_at, save_best, sit_down, wait_for_tick,
  wait_ticks, window_of,
}

with test_tabs

const phones: List<(Int, Int)> = [(568, 320), (640, 360), (667, 375), (844, 390), (932, 430)]

// The picture is 1,432 units wide and 550 high. At 844 by 390 it used to be 304 pixels high.
const least_scale = 304.0 / 550.0

// These are 640 units across, and their walls' brackets stick out 26 more on each side.
fn hall_and_gallery(tab: BrowserTab) -> BoundingBox {
  walls = tab.bounding_box(css("#walls"))
  scale = walls.width / 692.0
  BoundingBox { ..walls, x: walls.x + 26.0 * scale, width: 640.0 * scale }
}

// Everything that the player needs is in the window, and nothing is on top of anything else.
fn expect_all_in_sight(tab: BrowserTab, window: BoundingBox) {
  buttons = tab.bounding_boxes(css(".controls button"))
  expect buttons.size == 4 and buttons.all(button => button.height >= 44.0)
  stage = tab.bounding_box(css("#stage"))
  parts = buttons + [stage, tab.bounding_box(css("#time"))] + boxes_of(tab, ".tools > *, #demand")
  for i, part in parts {
    expect encloses(window, part) and not parts[..i].any(other => other.overlaps(part))
  }

  for i, button in [".ploy:nth-child(1)", ".ploy:nth-child(2)", ".ploy:nth-child(3)", ".reveal"] {
    expect boxes_of(tab, "{button} :is(strong, small, small *, #stakes)")
      .all(words => encloses(buttons[i], words))
  }

  rooms = hall_and_gallery(tab)
  expect encloses(stage, rooms) and rooms.width / 640.0 > least_scale - 0.0001
  expect not tab.overflows_horizontally(css("html"))
}

test "a sideways phone shows the inn and the buttons together" {
  set_time_limit(120s)
  tab = open_tab("/?evening=3")
  save_best(tab, each(0, 1000))
  for (width, height) in phones {
    tab.resize(width, height)
    expect encloses(window_of(width, height), tab.bounding_box("Ask for a table"))
  }

  tab.click("Ask for a table")
  wait_for_tick(400)
  for (width, height) in phones {
    tab.resize(width, height)
    expect_all_in_sight(tab, window_of(width, height))
  }
}

test "turning the phone loses nothing, and leaves the King and the buttons in sight" {
  set_time_limit(120s)
  tab = sit_down(3)
  tab.resize(390, 844)
  wait_for_tick(400)
  tab.scroll_by(css("main"), 0.0, 2000.0)
  tab.resize(844, 390)
  wait_ticks(240)
  expect tab.texts(css("#time")) == ["9:40"]
  expect_all_in_sight(tab, window_of(844, 390))
  tab.click("Hum the anthem")
  wait_ticks(80)
  tab.click("Throw off the cloak")
  expect tab.texts(css("#score")) == ["485"]
}

// The layout of a window that's wider than it is tall changes just after each of these.
const last_widths: List<Int> = [
  640,   // A phone's styles, in most of the sheets.
  760,   // top_bar.css
  768,   // The narrow-only and wide-only of Stet's look.
  791,   // screen.stet
  1000,  // screen.stet, controls.css and welcome.css
  1013,  // screen.stet
  1058,  // controls.css
  1063,  // stage.css and welcome.css
  1090,  // controls.css
  1184,  // screen.stet
]

// These are all screen.stet's.
const last_heights: List<Int> = [483, 509, 537, 540]

fn on_both_sides(lasts: [Int]) -> List<Int> { lasts + lasts.map(last => last + 1) }

fn landscape_shapes() -> List<(Int, Int)> {
  widths = ([568, 2000] + on_both_sides(last_widths)).sorted()
  heights = ([320, 400, 567, 780] + on_both_sides(last_heights)).sorted()
  widths.flat_map(width => heights.filter(height => height < width).map(height => (width, height)))
}

test "any window that's wider than it is tall shows all that the player needs" {
  set_time_limit(1920s)
  tab = open_tab("/?evening=3")
  save_best(tab, 1000)
  shapes = landscape_shapes()
  for (width, height) in shapes {
    tab.resize(width, height)
    expect encloses(window_of(width, height), tab.bounding_box("Ask for a table"))
  }

  // At 10:00 there are three digits at stake, three insults and two warnings.
  tab.click("Ask for a table")
  press_at(tab, [(640, "2"), (720, "p")])
  for (width, height) in shapes {
    tab.resize(width, height)
    expect_all_in_sight(tab, window_of(width, height))
  }
}

test "an upright phone, or a window with room, has the buttons under the inn" {
  set_time_limit(120s)
  tab = sit_down(3)
  for (width, height) in [
    (320, 568), (600, 600), (792, 541), (1001, 538), (1014, 510), (1185, 484),
  ] {
    tab.resize(width, height)
    stage = tab.bounding_box(css("#stage"))
    expect stage.width == F64(width)
      and tab.bounding_box(css(".controls")).y > stage.y + stage.height
  }
}

fn expect_bubbles_whole(tab: BrowserTab, selector: Str, count: Int) {
  stage = tab.bounding_box(css("#stage"))
  bubbles = tab.bounding_boxes(css("{selector} rect"))
  expect bubbles.size == count
  for i, bubble in bubbles {
    expect encloses(stage, bubble) and not bubbles[..i].any(other => other.overlaps(bubble))
  }
}

test "a phone shows every bubble either way up, when the King and all seven speak in the hall" {
  set_time_limit(120s)
  tab = open_blank_tab()
  tab.add_touch_screen()
  tab.resize(568, 320)
  tab.visit("/?evening=77")
  save_best(tab, 1000)
  tab.click("Ask for a table")
  press_at(tab, [(355, "3"), (396, "1"), (408, "p")])
  wait(1s)
  expect_bubbles_whole(tab, ".bubble", 8)
  expect_all_in_sight(tab, window_of(568, 320))

  for (width, height) in [(320, 568), (390, 844), (640, 900), (641, 900)] {
    tab.resize(width, height)
    wait(1s)
    expect_bubbles_whole(tab, ".bubble", 8)
  }
}

test "the King is in sight after any change of shape, however the page was scrolled" {
  set_time_limit(120s)
  tab = sit_down(3)
  for (width, height) in [
    (390, 844), (844, 390), (320, 568), (568, 320), (1000, 320), (1000, 480),
  ] {
    tab.resize(width, height)
    wait(200ms)
    king = tab.bounding_box(css("#stranger"))
    expect encloses(window_of(width, height), king)
    expect encloses(tab.bounding_box(css("#stage")), hall_and_gallery(tab))

    // A swipe reaches the other rooms.
    tab.scroll_by(css("#stage"), 2000.0, 0.0)
    tab.scroll_by(css("main"), 0.0, 2000.0)
    (stage, inn) = (tab.bounding_box(css("#stage")), tab.bounding_box(css("#stage > svg")))
    expect inn.x + inn.width < stage.x + stage.width + 1.0
  }
}

test "an evening begins with everything in sight, though the page was scrolled" {
  set_time_limit(120s)
  tab = open_tab("/?evening=3")
  tab.resize(568, 320)
  tab.click("Turn sound off")
  for button in ["Ask for a table", "Replay this one"] {
    tab.scroll_by(css("main"), 0.0, 90.0)
    tab.click(button)
    wait(1s)
    expect_all_in_sight(tab, window_of(568, 320))
    tab.click("Throw off the cloak")
    wait(2s)
  }
}

test "any window that's wider than it is tall also shows the longest demand, and the seal at stake" {
  set_time_limit(1920s)
  tab = open_tab("/?grudge=1")
  save_best(tab, 1000)
  for (width, height) in landscape_shapes() {
    tab.resize(width, height)
    for part in [css(".terms"), "Ask for a table"] {
      expect encloses(window_of(width, height), tab.bounding_box(part))
    }
  }

  tab.click("Ask for a table")
  press_at(tab, [(200, "p")])
  expect tab.texts(css("#promise")) == ["red seal"] and tab.count(css("#demand")) == 1
  for (width, height) in landscape_shapes() {
    tab.resize(width, height)
    expect_all_in_sight(tab, window_of(width, height))
  }
}

test "a phone shows the full house's demand, the hall and the four buttons together" {
  set_time_limit(240s)
  tab = play_grudge(7, [(790, "3"), (830, "p")])
  expect tab.texts(css("#promise")) == ["gold seal"] and tab.count(css("#demand")) == 1
  tab.resize(568, 320)
  expect_all_in_sight(tab, window_of(568, 320))
  tab.resize(390, 844)
  wait(200ms)
  for part in [hall_and_gallery(tab)] + tab.bounding_boxes(css("#demand, .controls button")) {
    expect encloses(window_of(390, 844), part)
  }
}

fn phone_at(address: Str) -> BrowserTab {
  tab = open_blank_tab()
  tab.add_touch_screen()
  tab.visit(address)
  save_best(tab, 1000)
  tab.click("Ask for a table")
  press_at(tab, [(200, "p")])
  tab
}

test "on an upright phone, a demand pushes no button or card lower than on an ordinary evening" {
  set_time_limit(240s)
  (set, ordinary) = (phone_at("/?grudge=1"), phone_at("/?evening=4"))
  parts = css("h1, #time, #stage, .ticker, .controls button, .ledger li")
  for (width, height) in [(320, 568), (360, 640), (375, 667), (390, 844), (430, 932)] {
    set.resize(width, height)
    ordinary.resize(width, height)
    expect encloses(window_of(width, height), set.bounding_box(css("#demand")))
    expect not set.overflows_horizontally(css("html"))
    usual = ordinary.bounding_boxes(parts)
    for i, box in set.bounding_boxes(parts) {
      // The inn and the news may move down into the gaps.
      limit = if i < 4 { F64(height) } else { usual[i].y + usual[i].height + 0.5 }
      expect box.y + box.height < limit
    }
  }
}

test "an upright phone shows four jeers in the hall whole, without a swipe" {
  set_time_limit(240s)
  tab = open_blank_tab()
  tab.resize(390, 844)
  tab.visit("/?grudge=7")
  tab.click("Turn sound off")
  tab.click("Ask for a table")
  press_at(tab, [(790, "3"), (830, "p")])
  wait(1s)
  expect tab.has_text(css("#stage"), "died?")
  expect_bubbles_whole(tab, ".bubble.rude", 4)
}

test "the cloak's button has its crown from 360 wide, and room for a second line up to 1090" {
  set_time_limit(480s)
  tab = play_evening(3, [(720, "p")])
  for (width, has_crown) in [(360, true), (359, false)] {
    tab.resize(width, 700)
    expect tab.is_visible(css(".reveal > svg")) == has_crown
  }

  for (width, height) in [(1090, 93.0), (1091, 74.0)] {
    tab.resize(width, 700)
    expect tab.bounding_box(css(".reveal")).height.round() == height
  }
}

test "a short window's welcome says to swipe the inn up to 1063 wide" {
  set_time_limit(120s)
  tab = open_tab("/?evening=3")
  for (width, is_said) in [(1063, true), (1064, false)] {
    tab.resize(width, 400)
    expect tab.is_visible("Swipe the inn to look into its other rooms.") == is_said
  }
}
