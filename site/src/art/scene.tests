import test_tabs { BrowserTab, css, wait }
import ../playing { Move, Play, boxes_of, encloses, play_evening, sit_until }

with test_tabs

// A figure leans, which makes its own box much larger than its drawing. So this measures its
// shapes.
fn is_inside_frame(tab: BrowserTab, figures: Str) -> Bool {
  frame = tab.bounding_box(css("#picture svg"))
  shapes = boxes_of(tab, "{figures} :is(path, circle, ellipse)")
  shapes.all(shape => encloses(frame, shape))
}

test "witnesses who are caught in the doorways are drawn whole" {
  set_time_limit(480s)
  tab = play_evening(417, [(600, "2"), (632, "1"), (672, "space")])
  wait(2s)
  expect tab.texts(css("#score")) == ["260"]
  for witness in ["#servant-cook", "#servant-innkeeper"] {
    expect tab.count(css("#walls ~ {witness}")) == 1
    expect is_inside_frame(tab, witness)
  }
}

test "at midnight Mr. Grubb stands beside the King, and not in front" {
  set_time_limit(480s)
  tab = sit_until(7, 1200)
  wait(2s)
  expect tab.texts(css("#score")) == ["0"]
  (king, grubb) = (tab.bounding_box(css("#stranger")), tab.bounding_box(css("#servant-innkeeper")))
  expect not grubb.overlaps(king) and is_inside_frame(tab, "#servant-innkeeper")
}

test "the frame doesn't cut Mrs. Grubb's bubble in the gallery" {
  set_time_limit(120s)
  tab = play_evening(1, [(160, "space")])
  wait(2s)
  expect tab.has_text(css("#picture"), "put—")
  frame = tab.bounding_box(css("#picture svg"))
  expect boxes_of(tab, ".bubble rect").all(bubble => encloses(frame, bubble))
}

const endings: List<Play> = [
  // All seven are on one side of the King.
  Play { number: 511, ploys: [(304, :anthem), (345, :coin), (413, :soup)], ends_at: 880 },
  // Four on one side are caught mid-insult.
  Play { number: 349, ploys: [(398, :anthem)], ends_at: 408 },
  Play { number: 291, ploys: [(199, :anthem)], ends_at: 252 },
  // Everybody is groveling at midnight.
  Play { number: 600, ploys: [(131, :soup), (185, :anthem), (261, :coin)], ends_at: 1200 },
]

fn measure_the_picture(play: Play) {
  tab = play.on_page()
  tab.press("space")
  wait(2s)
  king = if play.ends_at < 1200 { "#majesty" } else { "#stranger" }
  frame = tab.bounding_box(css("#picture svg"))
  expect encloses(frame, tab.bounding_box(css(king))) and tab.count(css("{king} ~ *")) == 0

  in_view = if play.ends_at < 1200 { tab.count(css("article.witness")) } else { 7 }
  expect tab.count(css("#walls ~ .servant")) == in_view
  expect is_inside_frame(tab, "#walls ~ .servant")
  for bubble in boxes_of(tab, ".bubble rect") {
    expect frame.x < bubble.x and bubble.x + bubble.width < frame.x + frame.width
    expect frame.y < bubble.y
    expect not bubble.overlaps(tab.bounding_box(css(king)))
  }
}

test "the most crowded endings show everybody whole, and nothing is drawn over the King" {
  set_time_limit(480s)
  measure_the_picture(each(endings))
}

test "a reveal as people hurry in shows them whole, and nothing is drawn over the King" {
  set_time_limit(120s)
  measure_the_picture(Play {
    number: each(1..=6),
    ploys: [(4, each(Move.soup, Move.anthem))],
    ends_at: 20,
  })
}
