import test_tabs { css, wait }
import ../playing { gather_a_crowd, play_evening, play_grudge, show_me, wait_ticks }
import ../rules/helpers { played }

with test_tabs

test "the chart marks the player's moment, and the better one that was coming" {
  tab = gather_a_crowd()
  tab.press("space")
  expect tab.texts(css("figcaption"))
    == ["Had you waited until 10:04, you'd have scored 520 points."]

  // 485 is 121 of the 130 units that 520 takes up, so it's 9 from the top.
  expect tab.attribute(css("circle.chosen"), "cx") == "720"
  expect tab.attribute(css("circle.chosen"), "cy") == "9"
  expect tab.attribute(css("circle.best"), "cx") == "739"
  expect (tab.attribute(css("polygon.past"), "points") else "").ends_with(" 720,9 720,130")
  expect (tab.attribute(css("polygon.future"), "points") else "").starts_with("720,130 720,9 ")
}

test "waiting as the chart advises scores what it promised" {
  tab = gather_a_crowd()
  wait_ticks(19)
  tab.press("space")
  expect tab.texts(css("#score")) == ["520"]
  expect tab.texts(css("figcaption")) == ["No moment of this evening would have scored more."]
}

test "waiting too long is told when the best chance was" {
  tab = gather_a_crowd()
  wait_ticks(200)
  tab.press("space")
  expect tab.texts(css("figcaption")) == ["Your best chance was at 10:04, for 520 points."]
}

test "a player who was a tick early isn't told to wait until the time that they chose" {
  tab = gather_a_crowd()
  wait_ticks(18)
  tab.press("space")
  expect tab.has_text(css("#summary"), "At 10:04 the cloak came off")
  expect tab.texts(css("figcaption"))
    == ["Had you waited a moment longer, you'd have scored 520 points."]
}

test "advice points the right way, and names a time only if the clock would tell it apart" {
  evening = played(:ordinary(3), [], each(100..104))
  best = Chance { at: each(92..112), points: 999 }
  if best.at == evening.now { return }

  advice = lesson(evening, best)
  expect advice.contains("999 points")
  expect advice.contains("waited") == (best.at > evening.now)
  expect not advice.contains(time_of_day(evening.now))
  expect 100 <= best.at < 104 or advice.contains(time_of_day(best.at))
}

test "a grudge's chart marks the moments that earn a seal, and passes over a higher score" {
  set_time_limit(120s)
  tab = play_grudge(5, [(860, "3"), (947, "space")])
  expect tab.texts(css("#score")) == ["730"]
  expect tab.count(css("path.sealed")) == 1
  expect tab.attribute(css("path.sealed"), "d") == "M883 0H943V130H883z"
  expect tab.texts(css("figcaption"))
    == ["Your best chance was at 10:49, for 720 points and a gold seal."]

  // The player's own score is higher than the best chance, and is still on the chart.
  expect (tab.attribute(css("circle.chosen"), "cy") else "").to_int() is some(0..=130)
}

test "a chart ends at closing time" {
  tab = play_grudge(2, [(300, "1"), (360, "space")])
  expect tab.texts(css("figure text")) == ["7:00", "7:30", "8:00", "8:30"]
  expect tab.attribute(css("figure text", text: "8:30"), "x") == "1200"
  expect (tab.attribute(css("polygon.past"), "points") else "").ends_with(" 1196,130")
  expect tab.texts(css("figcaption"))
    == ["Your best chance was at 8:25, for 495 points and a gold seal."]
}

test "a chart says so if no moment would have earned a seal" {
  set_time_limit(120s)
  tab = play_grudge(3, [(1103, "space")])
  expect tab.texts(css("#score")) == ["660"]
  expect tab.texts(css("figcaption"))
    == ["With the same ploys, no moment would have earned a seal."]
  expect tab.count(css(".sealed, .best")) == 0 and tab.count(css("polygon")) == 2
}

test "only a reveal that earned its seal is told that nothing was better" {
  best = Chance { at: 920, points: 730, seal: :gold }
  expect lesson(played(:grudge(:none_the_wiser), [(:coin, 860)], 947), best)
    == "Your best chance was at 10:50, for 730 points and a gold seal."
  sealed = played(:grudge(:none_the_wiser), [(:coin, 860)], 943)
  expect lesson(sealed, Chance { ..best, points: 720 })
    == "No moment that earns a seal would have scored more."
}

test "a ploy in the very tick of the reveal scores nothing, but is part of the later chance" {
  set_time_limit(120s)
  has_hummed = each(true, false)
  tab = play_evening(3, if has_hummed { [(640, "2"), (640, "space")] } else { [(640, "space")] })
  chance = if has_hummed { 520 } else { 545 }
  expect tab.texts(css("#score")) == ["70"]
  expect tab.texts(css("figcaption"))
    == ["Had you waited until 10:04, you'd have scored {chance} points."]
  show_me(tab)
  expect tab.texts(css("#score")) == ["{chance}"]
}

test "a chance that was still to come is shown too" {
  tab = play_evening(3, [(640, "2"), (738, "space")])
  show_me(tab)
  expect tab.texts(css("figcaption"))
    == ["Had you waited a moment longer, you'd have scored 520 points."]
  expect tab.texts(css(".total")) == ["520 points"]
}

test "there's nothing to show if no moment was better, or none would have earned a seal" {
  set_time_limit(120s)
  (tab, words) = match each(1, 2, 3) {
    1 => (play_evening(3, [(739, "space")]), "No moment of this evening")
    2 => (play_grudge(7, [(790, "3"), (830, "space")]), "No moment that earns a seal")
    else => (play_grudge(3, [(1000, "space")]), "no moment would have earned a seal")
  }

  wait(1s)
  expect tab.has_text(css("figcaption"), words) and tab.count(css("figure button")) == 0
}
