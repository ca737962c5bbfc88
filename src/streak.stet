// Counts the trusted reader's failures in a row, and decides when they call for a revert.

// A reader that has spoken is well once it has lasted this long.
const proving_time = 1m

pub type Streak {
  // A revert is due at this many failures, or never if it's 0.
  limit: Int,
  pub readonly failures: Int = 0,
  reader_started_at: MonotonicTime = MonotonicTime.distant_future(),
  no_revert_before: MonotonicTime = MonotonicTime.distant_past(),
  // A revert has failed since all was last well.
  pub readonly has_revert_failed: Bool = false,
  // The tester has been told that the reader keeps failing, since all was last well.
  has_warned: Bool = false,
}

pub fn Streak.new(limit: Int) -> Streak { Streak { limit } }

pub fn Streak.note_start(edit self, now: MonotonicTime) { @reader_started_at = now }

pub fn Streak.note_running(edit self, now: MonotonicTime, spoke_at: MonotonicTime) {
  if spoke_at > @reader_started_at and now - @reader_started_at >= proving_time { @note_all_well() }
}

pub fn Streak.note_all_well(edit self) {
  @failures = 0
  @has_revert_failed = false
  @has_warned = false
}

// Returns whether a revert is due. Only a failure can make it so, and never the end of the wait
// after a failed revert, since the reader may have recovered by then.
pub fn Streak.note_failure(edit self, now: MonotonicTime) -> Bool {
  @failures += 1
  0 < @limit <= @failures and now >= @no_revert_before
}

// Returns whether it's news that the reader keeps failing.
pub fn Streak.note_warning(edit self) -> Bool {
  had_warned = replace(edit @has_warned, true)
  not (had_warned and @has_revert_failed)
}

pub fn Streak.note_revert(edit self) { @failures = 0 }

pub fn Streak.note_failed_revert(edit self, wait_until: MonotonicTime) {
  @has_revert_failed = true
  @no_revert_before = wait_until
}

test "only a reader that has both spoken and lasted a minute clears the count" {
  (age, has_spoken) = (each(59999ms, 1m), each(true, false))
  start = Clock.monotonic()
  var streak = Streak.new(2)
  expect not streak.note_failure(start)

  streak.note_start(start)
  streak.note_running(start + age, spoke_at: if has_spoken { start + 1s } else { start - 1s })
  expect streak.note_failure(start + age) == not (has_spoken and age == 1m)
}
