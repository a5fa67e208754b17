// SVG neither wraps text nor keeps labels apart, so that's done here.

// Breaks text between words, into lines of at most `limit` characters where it can.
fn wrap(text: Str, limit: Int) -> List<Text> {
  var lines = List<Text>()
  for word in text.split(' ') {
    if lines.last() is some(line) and line.char_count() + 1 + word.char_count() <= limit {
      lines[lines.size - 1] = "{line} {word}"
    } else {
      lines.push(word)
    }
  }

  lines
}

// Wraps text as narrowly as it can without needing another line.
pub fn wrap_evenly(text: Str, limit: Int) -> List<Text> {
  line_count = wrap(text, limit).size
  var width = limit
  while width > 1 and line_count > 1 and wrap(text, width - 1).size == line_count { width -= 1 }
  wrap(text, width)
}

pub data Span { center: Int, width: Int }

pub const gap = 4

// How long a row of labels is, once they've been spread out.
pub fn room_needed(widths: [Int]) -> Int { widths.sum(width => 2 * width.ceil_div(2) + gap) - gap }

// Returns new centers for a row of labels that's sorted from left to right. They don't overlap, and
// they stay between `left` and `right` if there's room.
pub fn spread(spans: [Span], left: Int, right: Int) -> List<Int> {
  wanted = spans.map(span => span.center)
  rightward = pushed_left(spans, pushed_right(spans, wanted, left), right)
  leftward = pushed_right(spans, pushed_left(spans, wanted, right), left)

  // Halfway between the two, neighbors give way to each other equally.
  List.filled_by(spans.size, i => (rightward[i] + leftward[i]).floor_div(2))
}

fn pushed_right(spans: [Span], take centers: List<Int>, left: Int) -> List<Int> {
  var edge = left
  for i, span in spans {
    centers[i] = max(centers[i], edge + span.width.ceil_div(2))
    edge = centers[i] + span.width.ceil_div(2) + gap
  }

  centers
}

fn pushed_left(spans: [Span], take centers: List<Int>, right: Int) -> List<Int> {
  var edge = right
  for i, span in reverse spans {
    centers[i] = min(centers[i], edge - span.width.ceil_div(2))
    edge = centers[i] - span.width.ceil_div(2) - gap
  }

  centers
}
