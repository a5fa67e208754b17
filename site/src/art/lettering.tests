expect wrap_evenly("We desire SOUP! Er, I do.", 24) == ["We desire SOUP!", "Er, I do."]

expect wrap("Here's your soup. The thumb is free.", 17)
  == ["Here's your soup.", "The thumb is", "free."]

test "labels that have room stay put, and two that collide both give way" {
  spans = [
    Span { center: 100, width: 40 },
    Span { center: 300, width: 40 },
    Span { center: 300, width: 40 },
  ]
  expect spread(spans, 0, 1000) == [100, 278, 322]
}

test "labels never overlap, and stay inside when they fit" (labels: List<(u8, u8)>) {
  spans = labels.sorted().map(((x, width)) => Span { center: Int(x) * 4, width })
  centers = spread(spans, 0, 1000)
  does_fit = spans.sum(span => span.width + 5) <= 1000
  for i, span in spans {
    expect i == 0 or 2 * (centers[i] - centers[i - 1]) >= span.width + spans[i - 1].width
    expect not does_fit or span.width / 2 <= centers[i] <= 1000 - span.width / 2
  }
}
