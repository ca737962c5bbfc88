import ./profile { Name, Program }

fn helper(name: Name, argument: Str = "-v") -> PlacedProgram {
  PlacedProgram { program: Program { name, command: [name, argument] }, folder: "/a" }
}

test "only the programs that differ are stopped and started" {
  running = [helper("zoom"), helper("braille"), helper("keys", "--slow")]
  wanted = [helper("keys", "--fast"), helper("braille"), helper("dwell")]
  expect to_stop(running, wanted) == [helper("zoom"), helper("keys", "--slow")]
  expect to_start(running, wanted) == [helper("keys", "--fast"), helper("dwell")]
}

test "the same program in another folder is stopped and started" {
  moved = PlacedProgram { ..helper("zoom"), folder: "/b" }
  expect to_stop([helper("zoom")], [moved]) == [helper("zoom")]
  expect to_start([helper("zoom")], [moved]) == [moved]
}

test "a setting that the next profile doesn't mention gets the desktop's own value" {
  reader = Program { ..helper("orca").program, claims_speech: true, say: ["tell", "\{phrase}"] }
  var originals = Settings(), settings = Settings()
  originals["/rate"] = "50"
  originals["/zoom"] = none
  settings["/rate"] = "90"
  wanted = wanted_settings(originals, Profile { name: "next", programs: [reader], settings })
  expect wanted.size == 2 and wanted["/rate"] == "90" and wanted["/zoom"] is none
}

test "a plan lists its steps, without the settings that are already right" {
  var changes = Changes()
  changes["/same"] = Change { from: "1", to: "1" }
  expect Plan { stop: [], changes, start: [] }.steps() == ["Nothing has to stop, change or start."]

  changes["/new"] = Change { from: none, to: "true" }
  expect Plan { stop: [helper("a")], changes, start: [helper("b")] }.steps()
    == ["Stop a.", "Change /new from unset to true.", "Start b."]
}
