import test_tabs { BrowserTab, css, wait }
import ../playing { encloses, play_grudge, press_at, sit_down, window_of }

with test_tabs

// The score, the ruling and each part that failed.
fn verdict_on(tab: BrowserTab) -> List<Text> { tab.texts(css("#score, #outcome :is(h3, li)")) }

fn stamp_on(tab: BrowserTab) -> Text? {
  if tab.count(css(".plaque .stamp")) == 0 { return none }
  tab.attribute(css(".plaque .stamp"), "aria-label")
}

test "one short of four caught earns no seal" {
  set_time_limit(120s)
  tab = play_grudge(3, [(650, "2"), (678, "space")])
  expect verdict_on(tab) == ["545", "No seal", "Only 3 were caught mid-insult, and it takes 4."]
  expect stamp_on(tab) is none and tab.is_visible("Show a hint")
  expect tab.texts(css("#standing")) == ["your best yet!"] and tab.count(css("article")) == 7
}

test "a red seal comes with a hint, which is hidden until it's asked for" {
  set_time_limit(120s)
  tab = play_grudge(3, [(650, "2"), (680, "space")])
  expect verdict_on(tab) == ["580", "Red seal, 20 points short of gold"]
  expect stamp_on(tab) == "A red wax seal"
  expect tab.is_disabled("Show a hint") and not tab.has_text(css("#outcome"), "9:41")
  wait(1s)
  tab.click("Show a hint")
  expect tab.has_text(css("#hint"), "Try the anthem") and tab.has_text(css("#outcome"), "9:41")
}

test "a gold seal needs no hint" {
  set_time_limit(120s)
  tab = play_grudge(3, [(650, "2"), (690, "space")])
  expect verdict_on(tab) == ["670", "Gold seal!"]
  expect stamp_on(tab) == "A gold wax seal" and not tab.is_visible("Show a hint")
}

test "the same presses on the ordinary evening earn no seal" {
  set_time_limit(120s)
  tab = sit_down(136)
  press_at(tab, [(650, "2"), (690, "space")])
  expect verdict_on(tab) == ["670"] and tab.count(css("#outcome, .stamp, .sealed")) == 0
}

data Case { grudge: Int, keys: List<(Int, Str)>, verdict: List<Text> }

const cases: List<Case> = [
  Case { grudge: 2, keys: [(300, "1"), (359, "space")], verdict: ["445", "Gold seal!"] },
  Case {
    grudge: 2,
    keys: [(300, "1"), (360, "space")],
    verdict: [
      "0",
      "No seal",
      "Nobody saw the crown, and it takes 6.",
      "Big Bertha didn't see the crown.",
    ],
  },
  Case {
    grudge: 4,
    keys: [(500, "3"), (530, "space")],
    verdict: [
      "415",
      "No seal",
      "Wat saw the crown.",
      "Mrs. Grubb (in the loft) didn't see the crown.",
    ],
  },
  Case { grudge: 4, keys: [(670, "3"), (700, "space")], verdict: ["465", "Gold seal!"] },
  Case { grudge: 5, keys: [(860, "3"), (943, "space")], verdict: ["720", "Gold seal!"] },
  Case {
    grudge: 5,
    keys: [(860, "3"), (947, "space")],
    verdict: ["730", "No seal", "Big Bertha, Nell, Orlando and Dot had guessed."],
  },
  Case {
    grudge: 6,
    keys: [(870, "1"), (871, "space")],
    verdict: ["520", "Red seal, 30 points short of gold"],
  },
  Case { grudge: 6, keys: [(870, "1"), (900, "space")], verdict: ["550", "Gold seal!"] },
  Case {
    grudge: 6,
    keys: [(870, "1"), (902, "space")],
    verdict: ["350", "No seal", "Only 3 of the 4 witnesses had guessed, and it takes 5."],
  },
  Case {
    grudge: 7,
    keys: [(790, "3"), (829, "space")],
    verdict: ["570", "No seal", "Orlando (in the parlor) didn't see the crown."],
  },
  Case { grudge: 7, keys: [(790, "3"), (830, "space")], verdict: ["730", "Gold seal!"] },
]

test "an ending gives its seal or each part that failed, and the score counts either way" {
  set_time_limit(240s)
  case = each(cases)
  tab = play_grudge(case.grudge, case.keys)
  expect verdict_on(tab) == case.verdict
  score = case.verdict[0]
  expect tab.texts(css("#best")) == if score == "0" { [] } else { ["Best: {score}"] }
}

test "on a phone, the seal is stamped in sight, with the picture and the score" {
  set_time_limit(240s)
  (width, height) = each((320, 568), (568, 320), (844, 390))
  tab = play_grudge(1, [(200, "p")])
  tab.resize(width, height)
  tab.press("space")
  wait(2s)
  window = window_of(width, height)
  for part in [".frame", "#score", ".stamp circle"] {
    expect encloses(window, tab.bounding_box(css(part)))
  }

  expect not tab.overflows_horizontally(css("html"))
}
