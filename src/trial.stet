// How far a trial has got, and when a confirmation counts.
import unix
import ./profile { Name }

// Nanoseconds since the machine started. Unlike a MonotonicTime, it's the same in every process.
pub type Uptime = Int

pub fn uptime() -> Uptime { Process.read_clock(:since_boot) }

// A revert's try has no question, and so has just one stage.
pub type Stage =
  | checking
  | asking(asked_at: Uptime, deadline: MonotonicTime)
  | confirmed
  | reverting

pub type Trial { pub readonly name: Name, pub readonly stage: Stage = :checking }

pub fn Trial.new(name: Name) -> Trial {
  claim result.stage is :checking

  Trial { name }
}

pub fn Trial.for_revert(name: Name) -> Trial { Trial { name, stage: :reverting } }

pub fn Trial.ask(edit self, asked_at: Uptime, deadline: MonotonicTime) {
  claim @stage == :asking(asked_at, deadline)

  @stage = :asking(asked_at, deadline)
}

// A confirmation counts only if it was sent after the question, however long it has waited to be
// read, and is read before the deadline.
pub fn Trial.confirm(edit self, sent_at: Uptime, now: MonotonicTime) -> Bool {
  claim result
    == (old @stage is :asking(asked_at, deadline) and asked_at < sent_at and now < deadline)
  claim if result { @stage is :confirmed } else { @stage == old @stage }

  :asking(asked_at, deadline) = @stage else return false
  if sent_at <= asked_at or now >= deadline { return false }
  @stage = :confirmed
  true
}

// Returns the time by which the tester has to confirm, while that's being asked for.
pub fn Trial.deadline(self) -> MonotonicTime? {
  if @stage is :asking(_, deadline) { deadline } else { none }
}

// Returns the answer to a command that would begin another trial.
pub fn Trial.why_no_other(self) -> Text {
  if @stage is :reverting { return "A revert is trying {@name}. Wait or go back first." }
  "{@name} is on trial. Confirm it or go back first."
}

pub fn Trial.describe(self, now: MonotonicTime) -> Text {
  match @stage {
    :checking => "{@name} is on trial, and its speech is being checked."
    :asking(_, deadline) => {
      left = max(deadline - now, 0s).seconds().with_noun("second", "seconds")
      "{@name} is on trial, with {left} left to confirm."
    }
    :confirmed => "{@name} is confirmed, and its speech is being checked once more."
    :reverting => "{@name} is on trial for a revert, and its speech is being checked."
  }
}

test "a confirmation counts only after the question and before its deadline" {
  now = Clock.monotonic()
  var trial = Trial.new("next")
  expect not trial.confirm(100, now)

  trial.ask(100, now + 30s)
  expect trial.describe(now) == "next is on trial, with 30 seconds left to confirm."
  expect not trial.confirm(100, now) and not trial.confirm(101, now + 30s)
  expect trial.confirm(101, now + 29s) and trial.deadline() is none
}
