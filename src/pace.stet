// Spaces out the attempts at a repair, so that one which keeps failing doesn't spin.

const first_delay = 1s

// After this long without an attempt, the next failure counts as a new one.
const calm_period = 5m

pub type Pace {
  longest_delay: Duration,
  delay: Duration = first_delay,
  pub readonly not_before: MonotonicTime = MonotonicTime.distant_past(),
}

pub fn Pace.new(longest_delay: Duration) -> Pace { Pace { longest_delay } }

pub fn Pace.note_attempt(edit self, now: MonotonicTime) {
  if now > @not_before + calm_period { @delay = first_delay }
  @not_before = now + @delay
  @delay = min(@delay * 2, @longest_delay)
}

test "delays double up to the longest, and start over after a calm period" {
  var pace = Pace.new(5s), now = Clock.monotonic()
  for expected in [1s, 2s, 4s, 5s, 5s] {
    pace.note_attempt(now)
    expect pace.not_before - now == expected
    now = pace.not_before
  }

  pace.note_attempt(now + 1h)
  expect pace.not_before == now + 1h + 1s
}
