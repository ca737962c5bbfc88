import system { FakeDisk }
import ./plan { Change }
import ./profile
import ./sample_profiles { profile_json, reader_json }

with Fs, Disk, FileInfo, FileControl = FakeDisk.new()

fn profile_with(settings: Str) -> PlacedProfile {
  parsed = profile.parse(profile_json("p", [reader_json("orca")], settings))
  PlacedProfile { profile: parsed, folder: "/a" }
}

test "the desktop's own values outlast a chain of trusted profiles" {
  var state = State.new()
  state.begin_trial(Map.of_pairs([
    ("/rate", Change { from: none, to: "60" }),
    ("/zoom", Change { from: "1", to: "2" }),
  ]))
  state.trust(profile_with(`{"/rate":"60","/zoom":"2"}`), "/a")
  expect state.undo.is_empty() and state.originals["/zoom"] == "1"

  state.begin_trial(Map.of_pairs([
    ("/rate", Change { from: "60", to: "90" }),
    ("/zoom", Change { from: "2", to: "1" }),
  ]))
  state.trust(profile_with(`{"/rate":"90"}`), "/a")
  expect state.originals.size == 1 and state.originals["/rate"] is none
}

test "a saved state reads back, with its absent settings" {
  expect load("state.json") == State.new()

  var state = State.new()
  state.begin_trial(Map.of_pairs([("/rate", Change { from: none, to: "60" })]))
  state.trust(profile_with(`{"/rate":"60","/zoom":null}`), "/a")
  state.begin_trial(Map.of_pairs([("/zoom", Change { from: none, to: "2" })]))
  state.trust(profile_with(`{"/zoom":"2"}`), "/a")
  state.begin_trial(Map.of_pairs([("/rate", Change { from: "60", to: none })]))
  state.save("state.json")
  expect load("state.json") == state and state.earlier[0].before["/zoom"] is none
}

test "a damaged file isn't taken for a first run" {
  io.save("state.json", `{"trusted":`)
  expect load("state.json") fails _
}
