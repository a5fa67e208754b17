// How long after the start each tick comes, on a device whose timers fire late by these amounts. A
// page test can't show this, since its timers are never late.
fn tick_times(delays: [Duration]) -> List<Duration> {
  start = Clock.monotonic()
  var due = start, now = start, times = List<Duration>()
  for delay in delays {
    due = next_due(due, now)
    now = max(now, due) + delay
    times.push(now - start)
  }

  times
}

test "midnight is two minutes away, even if every timer is 25 ms late" {
  expect tick_times(List.filled(midnight, 25ms)).last() == 2m + 25ms
}
