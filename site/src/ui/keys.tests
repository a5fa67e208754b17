import test_tabs { BrowserTab, css, wait }
import ../playing {
  can_tab_to, middle_of, point_to, sit_down, sit_until, wait_for_tick, wait_ticks,
}

with test_tabs

test "Space presses a button that the keyboard has moved to, and doesn't end the evening" {
  tab = sit_down(3)
  wait(1s)
  tab.press_in("Order soup", "space")
  tab.press_in("Pause", "space")
  expect tab.texts(css("#forecast-soup")) == ["Used"] and tab.is_visible("Paused. Carry on")
  tab.press("space")
  expect tab.is_visible("Pause")
  tab.press("p")
  tab.press_in("Paused. Carry on", "space")
  expect tab.is_visible("Pause")
}

test "Space switches the sound and opens the rules once Tab has gone there, and the cloak stays on" {
  tab = sit_until(3, 20)
  expect tab.texts(css(".ticker")) == ["You sit. You wait. Nobody brings a menu."]
  expect can_tab_to(tab, "Turn sound on")
  tab.press("space")
  expect tab.is_visible("Turn sound off") and can_tab_to(tab, "How to play")
  tab.press("space")
  expect tab.is_visible("Very well")
  tab.press("escape")
  wait(2s)
  expect not tab.is_visible("Very well") and tab.is_visible("Paused. Carry on")
  expect tab.texts(css("#time")) == ["7:05"] and tab.count(css("#stranger")) == 1
}

test "no key makes a move, or starts the clock, while the rules are open" {
  tab = sit_until(3, 20)
  tab.click("How to play")
  for key in ["1", "p"] {
    tab.press(key)
    wait(1s)
  }

  tab.press("space")
  expect tab.texts(css("#time")) == ["7:05"] and tab.is_visible("Paused. Carry on")
  expect not tab.is_disabled("Order soup")
}

// The mouse goes down on the button, slides off it and is let go.
fn call_off_click(tab: BrowserTab, button: Str) {
  tab.hover(button)
  tab.pointer_down()
  tab.point_at(css("#time"), 5.0, 5.0)
  tab.pointer_up()
}

test "Space throws off the cloak after a click on a ploy was called off" {
  set_time_limit(480s)
  tab = sit_down(3)
  tab.resize(1366, 768)
  wait_for_tick(720)
  call_off_click(tab, "Drop a coin")
  wait_ticks(19)
  expect tab.has_text(css("#forecast-coin"), "would hear")
  tab.press("space")
  expect tab.texts(css("#score")) == ["545"]
}

test "Space tries a ploy that Tab has gone to, and the cloak stays on until the next" {
  set_time_limit(120s)
  tab = sit_until(3, 720)
  expect can_tab_to(tab, "Drop a coin")
  tab.press("space")
  expect tab.texts(css("#forecast-coin")) == ["Used"] and tab.count(css("#score")) == 0
  tab.press("space")
  expect tab.count(css("#score")) == 1
}

type Feint = slide_off | right_click

test "no button takes Space from the cloak, whatever the mouse has done short of a click" {
  set_time_limit(120s)
  tab = sit_down(3)
  wait(1s)
  tab.press("p")
  button = tab.bounding_boxes(css("button"))[each(0..8)]
  expect tab.count(css("button")) == 8
  point_to(tab, middle_of(button))
  match each(Feint.all) {
    :slide_off => call_off_click(tab, css("button:hover"))
    :right_click => tab.right_click(css("button:hover"))
  }

  tab.press("space")
  expect tab.count(css("#majesty")) == 1
}

test "calling off a click on a ploy also takes Space from any ploy that Tab had gone to" {
  tab = sit_down(3)
  wait(1s)
  expect can_tab_to(tab, each("Order soup", "Drop a coin"))
  call_off_click(tab, "Drop a coin")
  tab.press("space")
  expect tab.count(css("#majesty")) == 1
}

test "Space throws off the cloak from its own button as the key goes down, and not as it comes up" {
  tab = sit_until(3, 50)
  expect can_tab_to(tab, "Throw off the cloak")
  tab.key_down("space")
  expect tab.texts(css("#score")) == ["90"]
}

test "a second press of Space doesn't scroll the picture away" {
  set_time_limit(120s)
  tab = sit_until(3, 50)
  tab.resize(390, 500)
  tab.press("space")
  wait(2s)
  picture = tab.bounding_box(css("#picture"))
  tab.press("space")
  wait(2s)
  expect tab.bounding_box(css("#picture")) == picture
}
