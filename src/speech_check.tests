import exec { FakeExec, FakeStreams, Script, Scripts }
import system { Disks, FakeDisk }
import tasks
import ./profile
import ./relay { Hearing }
import ./sample_profiles { profile_json, reader_json }
import ./ssip { Accepted }

with Fs, Disk, Disks, FileInfo, FileControl = FakeDisk.new()
with Exec, Scripts = FakeExec.new(), Net = FakeStreams.new(), Ear = Hearing.new()

fn begin() -> Check {
  daily = profile.parse(profile_json("daily", [reader_json("orca")]))
  Check.begin(PlacedProfile { profile: daily, folder: "/" }, 5s)
}

fn finish(edit check: Check) -> Progress {
  loop {
    progress = check.advance()
    :waiting(until) = progress else return progress
    _ = tasks.sleep(until - Clock.monotonic())
  }
}

fn hear(phrase: Str) {
  Ear.hear(Accepted { id: "7", letters: phrase.lower_ascii().replace(" ", "") }, Clock.monotonic())
}

test "a say command that succeeds proves nothing, and is repeated until the time is up" {
  Exec.register("tell", Script {})
  var check = begin()
  expect finish(edit check) is :silent and check.asker_outcome == "exited with 0"
  expect Exec.calls.size == 3 and Exec.calls[0] == ["tell", check.phrase]
}

test "a say command that hangs can't hold up the check" {
  Exec.register("tell", Script { steps: [:sleep(1h)] })
  began = Clock.monotonic()
  var check = begin()
  expect finish(edit check) is :silent and check.asker_outcome == "was still running"
  expect Clock.monotonic() - began < 6s and Exec.calls.size == 1
}

test "only its own phrase passes a check" {
  Exec.register("tell", Script {})
  var first = begin()
  hear(first.phrase)
  expect first.advance() == :heard("7")

  var second = begin()
  hear(first.phrase)
  expect finish(edit second) is :silent
}

test "a phrase is one of 32,768, so an earlier one is unlikely to come up again" {
  phrases = List.filled_by(2000, _ => copy begin().phrase)

  // Some 60 repeats are to be expected, and twice that with half as many possible phrases.
  expect Set.of(phrases).size > 1900
  for place in 2..5 {
    expect Set.of(phrases.map(phrase => copy phrase.words().list()[place])).size == 32
  }
}

test "no word of a phrase turns up by accident in another" {
  for word in vocabulary { expect word.bytes.all(byte => byte is 'a'..='z') }

  for first in vocabulary + ["speechcheck"] {
    for second in vocabulary {
      letters = first + second
      expect vocabulary.all(word => word == first or word == second or not letters.contains(word))
    }
  }
}

test "part of a phrase doesn't pass a check" {
  Exec.register("tell", Script {})
  var check = begin()
  words = check.phrase.words().list()
  for missed in 2..5 {
    hear("{words[..missed].join(" ")} um {words[missed + 1..].join(" ")}")
  }

  expect finish(edit check) is :silent
}
