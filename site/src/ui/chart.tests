import test_tabs { css, wait }
import ../playing { gather_a_crowd }
import ../rules/helpers { run_to }

with test_tabs

test "the chart marks the player's moment, and the better one that was coming" {
  tab = gather_a_crowd()
  tab.press("space")
  expect tab.texts(css("figcaption"))
    == ["Had you waited until 10:04, you'd have scored 520 points."]

  // 485 is 121 of the 130 units that 520 takes up, so it's 9 from the top.
  expect tab.attribute(css("circle.chosen"), "cx") == "720"
  expect tab.attribute(css("circle.chosen"), "cy") == "9"
  expect tab.attribute(css("circle.best"), "cx") == "739"
  expect (tab.attribute(css("polygon.past"), "points") else "").ends_with(" 720,9 720,130")
  expect (tab.attribute(css("polygon.future"), "points") else "").starts_with("720,130 720,9 ")
}

test "waiting as the chart advises scores what it promised" {
  tab = gather_a_crowd()
  wait(1.9s)
  tab.press("space")
  expect tab.texts(css("#score")) == ["520"]
  expect tab.texts(css("figcaption")) == ["No moment of this evening would have scored more."]
}

test "waiting too long is told when the best chance was" {
  tab = gather_a_crowd()
  wait(20s)
  tab.press("space")
  expect tab.texts(css("figcaption")) == ["Your best chance was at 10:04, for 520 points."]
}

test "a player who was a tick early isn't told to wait until the time that they chose" {
  tab = gather_a_crowd()
  wait(1.8s)
  tab.press("space")
  expect tab.has_text(css("#summary"), "At 10:04 the cloak came off")
  expect tab.texts(css("figcaption"))
    == ["Had you waited a moment longer, you'd have scored 520 points."]
}

test "advice points the right way, and names a time only if the clock would tell it apart" {
  var evening = Evening(3)
  run_to(edit evening, each(100..104))
  evening.throw_off_cloak()
  best = Chance { at: each(92..112), points: 999 }
  if best.at == evening.now { return }

  advice = lesson(evening, best)
  expect advice.contains("999 points")
  expect advice.contains("waited") == (best.at > evening.now)
  expect not advice.contains(time_of_day(evening.now))
  expect 100 <= best.at < 104 or advice.contains(time_of_day(best.at))
}
