import test_tabs { css, wait }
import ../playing { encloses, sit_down }

with test_tabs

test "witnesses who are caught in the doorways are drawn whole" {
  set_time_limit(120s)
  tab = sit_down(417)
  wait(60.05s)
  tab.press("2")
  wait(3.2s)
  tab.press("1")
  wait(4s)
  tab.press("space")
  wait(2s)
  expect tab.texts(css("#score")) == ["260"]
  for witness in ["#servant-cook", "#servant-innkeeper"] {
    expect tab.count(css("#walls ~ {witness}")) == 1
    expect encloses(tab.bounding_box(css("#picture svg")), tab.bounding_box(css(witness)))
  }
}

test "at midnight Mr. Grubb stands beside the King, and not in front" {
  set_time_limit(120s)
  tab = sit_down(7)
  wait(122s)
  expect tab.texts(css("#score")) == ["0"]
  (king, grubb) = (tab.bounding_box(css("#stranger")), tab.bounding_box(css("#servant-innkeeper")))
  expect not grubb.overlaps(king) and encloses(tab.bounding_box(css("#picture svg")), grubb)
}
