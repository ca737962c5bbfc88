// These tests of when a confirmation counts run the real worker on a simulated desktop.
import server/scenarios { CommandResult, HostProcess, run_command, start_command, wait }
import ./fake_desktop { Desk, DeskState, status, with_daily, write_profile }
import ./fake_speech { Loudspeaker, Voice }

with scenarios, Loudspeaker = Voice.new(), Desk = DeskState.new()

fn expect_none_counted(confirms: [HostProcess], switch: HostProcess) {
  for confirm in confirms { expect confirm.wait_for_exit(1m) == 1 }

  expect switch.wait_for_exit(1m) == 0 and switch.stdout().contains("Keep next?")
  expect status().starts_with("Trusted profile: daily.\nnext is on trial")
  expect run_command("confirm") == CommandResult { stdout: "next is now trusted.\n" }
}

test "a key that's held during a slow switch doesn't confirm it" {
  with_daily(_ => {
    write_profile("next", ["orca", "braille"], `{"/rate":"90"}`)
    Desk.set_write_time(4500ms)
    switch = start_command("switch next")
    var confirms = List<HostProcess>()
    for _ in 0..90 {
      wait(30ms)
      confirms.push(start_command("confirm"))
    }

    expect_none_counted(confirms, switch)
  })
}
