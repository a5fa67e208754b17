// Helpers for the page tests. A moment of an evening is given in ticks, as the rules give it, and
// there are ten to a second. Seconds are for what takes real time, such as a guard or an animation,
// and for waits whose exact length doesn't matter.
import test_tabs { BoundingBox, BrowserTab, css, open_tab, wait }
import ./rules/clues { Clue }
import ./rules/evening { EveningNumber }

// The sound is turned off because it needs Chromium, where a long evening is slow to play.
pub fn sit_down(number: Int) -> BrowserTab { sit_down_at("/?evening={number}") }

pub fn sit_down_at(address: Str) -> BrowserTab {
  tab = open_tab(address)
  if tab.is_visible("Turn sound off") { tab.click("Turn sound off") }
  tab.click("Ask for a table")
  tab
}

// Counting from when the clock has just started, or started again, this waits until halfway through
// a tick. What the test does next then never ties with the clock's timer.
pub fn wait_for_tick(at: Int) { wait(100ms * at + 50ms) }

pub fn wait_ticks(count: Int) { wait(100ms * count) }

pub fn sit_until(number: Int, at: Int) -> BrowserTab {
  tab = sit_down(number)
  wait_for_tick(at)
  tab
}

// Starting just after "Ask for a table", this presses each key at its tick.
pub fn press_at(tab: BrowserTab, keys: [(Int, Str)]) {
  wait_for_tick(0)
  var now = 0
  for (at, key) in keys {
    wait_ticks(at - now)
    tab.press(key)
    now = at
  }
}

pub fn play_evening(number: Int, keys: [(Int, Str)]) -> BrowserTab {
  tab = sit_down(number)
  press_at(tab, keys)
  tab
}

pub fn play_grudge(number: Int, keys: [(Int, Str)]) -> BrowserTab {
  tab = sit_down_at("/?grudge={number}")
  press_at(tab, keys)
  tab
}

// The ploys' keys are written out apart from ui/controls.stet, so that they check it.
pub table Move | clue: Clue | key: Str {
  soup         | :soup      | "1"
  anthem       | :anthem    | "2"
  coin         | :coin      | "3"
}

// An ordinary evening, with each ploy at its tick.
pub data Play { number: EveningNumber, ploys: List<(Int, Move)> = [], ends_at: Int }

// This stops at the last tick with the cloak still on.
pub fn Play.on_page(self) -> BrowserTab {
  tab = play_evening(@number, @ploys.map(((at, move)) => (at, move.key)))
  wait_ticks(@ends_at - (@ploys.last()?.0 else 0))
  tab
}

// On evening 3, this hums the anthem at 9:40 and waits until ten o'clock. By then:
//
//     Mr. Grubb   hall     30 + 10 + 30
//     Mrs. Grubb  gallery  30 + 20 + 20
//     Big Bertha  kitchen  20 + 30 + 20 + 30 + 30
//     Nell        hall     10 + 20 + 30 + 20 + 10, mid-insult
//     Wat         gallery  10 + 10 + 10 + 20 + 20
//     Orlando     hall     20 + 30 + 10, mid-insult
//     Dot         gallery  20 + 20 + 10, mid-insult
pub fn gather_a_crowd() -> BrowserTab {
  tab = sit_until(3, 640)
  tab.click("Hum the anthem")
  wait_ticks(80)
  tab
}

pub fn show_me(tab: BrowserTab) {
  wait(1s)
  tab.click("Show me")
}

// These are written out apart from saved.stet, since old saves depend on them.
pub const score_key = "king-orders-soup"
pub const seal_key = "king-orders-soup-seals"

pub fn as_saved(best: Int, is_quiet: Bool) -> Text {
  "\{\"best_score\":{best},\"is_muted\":{is_quiet}}"
}

// The tab hears of this as another tab's save. The sound stays off.
pub fn save_best(tab: BrowserTab, best: Int) { tab.store(:local, score_key, as_saved(best, true)) }

// Presses Tab until the target has the focus, for at most one round of the page.
pub fn can_tab_to(tab: BrowserTab, target: Str) -> Bool {
  for _ in 0..12 {
    tab.press("tab")
    if tab.is_focused(target) { return true }
  }

  false
}

pub fn window_of(width: Int, height: Int) -> BoundingBox {
  BoundingBox { x: 0.0, y: 0.0, width: F64(width), height: F64(height) }
}

// Layout is rounded, so this allows half a pixel.
pub fn encloses(outer: BoundingBox, inner: BoundingBox) -> Bool {
  outer.x - 0.5 < inner.x
    and outer.y - 0.5 < inner.y
    and inner.x + inner.width < outer.x + outer.width + 0.5
    and inner.y + inner.height < outer.y + outer.height + 0.5
}

pub fn boxes_of(tab: BrowserTab, selector: Str) -> List<BoundingBox> {
  if tab.count(css(selector)) == 0 { [] } else { tab.bounding_boxes(css(selector)) }
}

// This is a place on the screen, whatever comes to be there.
pub data Spot { x: F64, y: F64 }

pub fn middle_of(box: BoundingBox) -> Spot {
  Spot { x: box.x + box.width / 2.0, y: box.y + box.height / 2.0 }
}

pub fn point_to(tab: BrowserTab, spot: Spot) {
  page = tab.bounding_box(css("main"))
  tab.point_at(css("main"), spot.x - page.x, spot.y - page.y)
}

pub fn tap_at(tab: BrowserTab, spot: Spot) {
  page = tab.bounding_box(css("main"))
  tab.finger_down(css("main"), spot.x - page.x, spot.y - page.y)
  tab.finger_up()
}
