// These tests run the real main on a simulated machine.
import server/scenarios { CommandResult, run_command }
import ./sample_profiles { helper_json, profile_json, reader_json }

test "validate reports on a profile" with scenarios {
  daily = profile_json("daily", [reader_json("orca")])
  scenarios.run(main, autostart: false, files: [("daily", daily), ("bad", "\{}")], () => {
    expect run_command("validate daily") == CommandResult { stdout: "daily is a valid profile.\n" }
    expect run_command("validate bad").exit_code == 2
    expect run_command("validate x")
      == CommandResult { exit_code: 2, stderr: "safety-net: \"x\": no such file or folder\n" }
  })
}

test "validate refuses Orca as a helper" with scenarios {
  both = profile_json("daily", [helper_json("x", ["/bin/orca"]), reader_json("odilia")])
  scenarios.run(main, autostart: false, files: [("both", both)], () => {
    expect run_command("validate both") == CommandResult {
      exit_code: 2,
      stderr: "safety-net: both: x is a screen reader, so it can't run beside odilia\n",
    }
  })
}

fn mine(command: [Text]) -> Text { reader_json("mine", command, ["notify-send", "\{phrase}"]) }

fn validate(programs: [Text]) -> CommandResult {
  scenarios.write_file("p.json", profile_json("next", programs))
  run_command("validate p.json")
}

test "validate refuses a helper that has the reader's command" with scenarios {
  scenarios.run(main, autostart: false, () => {
    refusal = CommandResult {
      exit_code: 2,
      stderr: "safety-net: p.json: spare is a screen reader, so it can't run beside mine\n",
    }

    expect validate([mine(["./reader"]), helper_json("spare", ["./reader"])]) == refusal

    fast: List<Text> = ["python3", "reader.py", "--fast"]
    braille = helper_json("braille", ["brltty", "-n"])
    expect validate([helper_json("spare", fast), braille, mine(fast)]) == refusal
  })
}

test "validate passes a helper whose command is only like the reader's" with scenarios {
  (reader, other): (List<Text>, List<Text>) = each(
    (["python3", "reader.py"], ["python3", "braille.py"]),
    (["./reader"], ["./reader", "--braille-only"]),
    (["./run", "a b"], ["./run", "a", "b"]),
  )

  scenarios.run(main, autostart: false, () => {
    expect validate([mine(reader), helper_json("braille", other)])
      == CommandResult { stdout: "next is a valid profile.\n" }
  })
}

test "validate passes settings, and a reader that isn't there yet" with scenarios {
  reader = reader_json("mine", ["./no-such-reader"], ["tell", "--text=\{phrase}"])
  source = profile_json("next", [reader], `{"/a/rate":"60","/a/theme":null,"/a/name":"''"}`)
  scenarios.run(main, autostart: false, files: [("p.json", source)], () => {
    expect run_command("validate p.json") == CommandResult { stdout: "next is a valid profile.\n" }
  })
}

test "validate says what's wrong with a profile's programs" with scenarios {
  reader = mine(["./reader"])
  (programs, message): (List<Text>, Str) = each(
    ([reader, reader_json("second", ["./other"])], "exactly"),
    ([reader, helper_json("zoom", ["/usr/bin/orca", "--replace"])], "beside"),
    ([reader, `{"name":"zoom","command":["zoom"],"claim_speech":true}`], "claim_speech"),
    ([reader_json("mine", ["./reader"], ["\{phrase}", "hello"])], "argument"),
  )

  scenarios.run(main, autostart: false, () => {
    result = validate(programs)
    expect result.exit_code == 2 and result.stdout == "" and result.stderr.contains(message)
  })
}

test "switch checks its profile before it looks for a worker, and confirm needs one"
    with scenarios {
  (request, message) = each(("switch p.json", "dconf"), ("confirm", "no worker can be reached"))
  source = profile_json("next", [mine(["./reader"])], `{"/a/":"60"}`)
  scenarios.run(main, autostart: false, files: [("p.json", source)], () => {
    result = run_command("--state state {request}")
    expect result.exit_code == 2 and result.stdout == "" and result.stderr.contains(message)
  })
}

test "revert checks its name before it looks for a worker" with scenarios {
  (operands, message) = each(
    ("", "no worker can be reached"),
    ("daily-2.1_b", "no worker can be reached"),
    (`"my setup"`, "must be letters, digits, dots, dashes or underscores"),
    ("profiles/daily.json", "must be letters, digits, dots, dashes or underscores"),
  )

  scenarios.run(main, autostart: false, () => {
    result = run_command("--state state revert {operands}")
    expect result.exit_code == 2 and result.stdout == "" and result.stderr.contains(message)
  })
}

test "--revert-after takes only a whole number" with scenarios {
  option = each("--revert-after many", "--revert-after=-1", "--revert-after 1.5")
  scenarios.run(main, autostart: false, () => {
    result = run_command("--state state run --speech-socket speechd.sock {option}")
    expect result.exit_code == 2 and result.stdout == "" and result.stderr.contains("revert-after")
  })
}

// The state is damaged, so a worker whose options are accepted says that it can't start.
fn expect_run_to_say(options: Str, message: Str) {
  scenarios.run(main, autostart: false, other_programs: _ => 1, () => {
    scenarios.write_file("state/state.json", "\{")
    result = run_command("--state state run --speech-socket speechd.sock {options}")
    expect result.exit_code == 2 and result.stdout == "" and result.stderr.contains(message)
  })
}

test "a time limit has to be more than 0" with scenarios {
  expect_run_to_say("--confirm-within 0s", "--confirm-within: must be more than 0s")
}

test "--error-lines takes only a whole number, from 0 up" with scenarios {
  (options, message) = each(
    ("--error-lines many", "integer"),
    ("--error-lines=-1", "--error-lines: must be 0 or more"),
    ("--error-lines 0", "the worker can't start"),
    ("--error-lines 200 --revert-after 0", "the worker can't start"),
  )

  expect_run_to_say(options, message)
}

test "--log-private-lines is a flag, and can go with --error-lines" with scenarios {
  (options, message) = each(
    ("--log-private-lines", "the worker can't start"),
    ("--log-private-lines --error-lines 0", "the worker can't start"),
    ("--log-private-lines --error-lines many", "integer"),
  )

  expect_run_to_say(options, message)
}

test "--log-private-lines is only for run" with scenarios {
  scenarios.run(main, autostart: false, () => {
    result = run_command("--state state status --log-private-lines")
    expect result.exit_code == 2 and result.stdout == ""
    expect result.stderr.contains("log-private-lines")
  })
}
