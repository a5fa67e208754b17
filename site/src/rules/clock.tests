// How long after the start each tick comes, on a device whose timers fire late by these amounts. A
// page test can't show this, since its timers are never late.
fn tick_times(delays: [Duration]) -> List<Duration> {
  start = Clock.monotonic()
  var due = start, now = start, times = List<Duration>()
  for delay in delays {
    due = next_due(due, now)
    now = max(now, due) + delay
    times.push(now - start)
  }

  times
}

test "midnight is two minutes away, even if every timer is 25 ms late" {
  expect tick_times(List.filled(midnight, 25ms)).last() == 2m + 25ms
}

test "delays of less than a tick never add up" (lateness: List<u8>) {
  delays = lateness.map(ms => Duration.from_ms(ms % 100))
  for i, time in tick_times(delays) { expect time == 100ms * (i + 1) + delays[i] }
}

test "whatever the stalls, ticks neither come in a burst nor keep the player waiting" (
  lateness: List<u16>,
) {
  delays = lateness.map(ms => Duration.from_ms(ms))
  times = tick_times(delays)
  for later in 1..times.size {
    expect times[later] - times[later - 1] <= 100ms + delays[later]
    for earlier in 0..later {
      expect times[later] - times[earlier] > 100ms * (later - earlier - 1)
    }
  }
}
