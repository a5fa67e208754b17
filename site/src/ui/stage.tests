import test_tabs { becomes_true, css, wait }
import ../playing { can_tab_to, sit_down }

with test_tabs

test "in a narrow window, the keyboard can go back to the inn and look into the parlor" {
  set_time_limit(120s)
  tab = sit_down(3)
  tab.resize(600, 700)
  wait(1s)
  tab.press_in("Pause", "space")
  king = tab.bounding_box(css("#stranger"))
  expect can_tab_to(tab, css("#stage"))
  tab.press("right")
  expect becomes_true(2s, () => tab.bounding_box(css("#stranger")).x < king.x)
}
