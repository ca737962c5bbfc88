import exec { FakeExec, FakeStreams, Script, Scripts }
import tasks
import ./profile
import ./relay { Hearing }
import ./ssip { Accepted }

with Exec, Scripts = FakeExec.new(), Net = FakeStreams.new(), Ear = Hearing.new()

fn begin() -> Check {
  reader = `{"name":"orca","command":["orca"],"claims_speech":true,"say":["tell","{phrase}"]}`
  Check.begin(profile.parse(`{"name":"daily","programs":[` + reader + "]}"), 5s)
}

fn finish(edit check: Check) -> Progress {
  loop {
    progress = check.advance()
    :waiting(until) = progress else return progress
    _ = tasks.sleep(until - Clock.monotonic())
  }
}

fn hear(phrase: Str) {
  Ear.hear(Accepted { id: "7", letters: phrase.lower_ascii().replace(" ", "") }, Clock.monotonic())
}

test "a say command that succeeds proves nothing, and is repeated until the time is up" {
  Exec.register("tell", Script {})
  var check = begin()
  expect finish(edit check) is :silent and check.asker_outcome == "exited with 0"
  expect Exec.calls.size == 3 and Exec.calls[0] == ["tell", check.phrase]
}

test "a say command that hangs can't hold up the check" {
  Exec.register("tell", Script { steps: [:sleep(1h)] })
  began = Clock.monotonic()
  var check = begin()
  expect finish(edit check) is :silent and check.asker_outcome == "was still running"
  expect Clock.monotonic() - began < 6s and Exec.calls.size == 1
}

test "only its own phrase passes a check" {
  Exec.register("tell", Script {})
  var first = begin()
  hear(first.phrase)
  expect first.advance() == :heard("7")

  var second = begin()
  hear(first.phrase)
  expect finish(edit second) is :silent
}
