// How far a trial has got, and when a confirmation counts.
import ./profile { Name }

// A revert's try has no question, and so has just one stage.
pub type Stage = checking | asking(deadline: MonotonicTime) | confirmed | reverting

pub type Trial { pub readonly name: Name, pub readonly stage: Stage = :checking }

pub fn Trial.new(name: Name) -> Trial {
  claim result.stage is :checking

  Trial { name }
}

pub fn Trial.for_revert(name: Name) -> Trial { Trial { name, stage: :reverting } }

pub fn Trial.ask(edit self, deadline: MonotonicTime) { @stage = :asking(deadline) }

// A confirmation counts only between the question and its deadline, so one that was meant for an
// earlier trial isn't saved up for this one.
pub fn Trial.confirm(edit self, now: MonotonicTime) -> Bool {
  claim result == (old @stage is :asking(deadline) and now < deadline)
  claim if result { @stage is :confirmed } else { @stage == old @stage }

  :asking(deadline) = @stage else return false
  if now >= deadline { return false }
  @stage = :confirmed
  true
}

// Returns the time by which the tester has to confirm, while that's being asked for.
pub fn Trial.deadline(self) -> MonotonicTime? {
  if @stage is :asking(deadline) { deadline } else { none }
}

pub fn Trial.describe(self, now: MonotonicTime) -> Text {
  match @stage {
    :checking => "{@name} is on trial, and its speech is being checked."
    :asking(deadline) => {
      left = max(deadline - now, 0s).seconds().with_noun("second", "seconds")
      "{@name} is on trial, with {left} left to confirm."
    }
    :confirmed => "{@name} is confirmed, and its speech is being checked once more."
    :reverting => "{@name} is on trial for a revert, and its speech is being checked."
  }
}

test "a confirmation counts only after the question and before its deadline" {
  now = Clock.monotonic()
  var trial = Trial.new("next")
  expect not trial.confirm(now)

  trial.ask(now + 30s)
  expect trial.describe(now) == "next is on trial, with 30 seconds left to confirm."
  expect not trial.confirm(now + 30s)
  expect trial.confirm(now + 29s) and trial.deadline() is none
}
