// These tests run the real main on a simulated machine.
import server/scenarios { CommandResult, run_command }

const daily = """
  \{"name": "daily", "programs": [
    \{"name": "orca", "command": ["orca"], "claims_speech": true, "say": ["tell", "\{phrase}"]}
  ]}
  """

test "validate reports on a profile" with scenarios {
  scenarios.run(main, autostart: false, files: [("daily", daily), ("bad", "\{}")], () => {
    expect run_command("validate daily") == CommandResult { stdout: "daily is a valid profile.\n" }
    expect run_command("validate bad").exit_code == 2
    expect run_command("validate x")
      == CommandResult { exit_code: 2, stderr: "safety-net: \"x\": no such file or folder\n" }
  })
}

test "validate refuses Orca as a helper" with scenarios {
  both = daily.replace("orca", "odilia").replace("[\n", `[{"name": "x", "command": ["/bin/orca"]},`)
  scenarios.run(main, autostart: false, files: [("both", both)], () => {
    expect run_command("validate both") == CommandResult {
      exit_code: 2,
      stderr: "safety-net: both: x is a screen reader, so it can't run beside odilia\n",
    }
  })
}
