// These tests of what programs print run the real worker and its commands on a simulated desktop.
import server/scenarios { run_command }
import ./fake_desktop { Desk, DeskState, is_back_on_daily, log, switch, with_daily }
import ./fake_speech { Loudspeaker, Voice }

with scenarios, Loudspeaker = Voice.new(), Desk = DeskState.new()

test "programs that print a lot at once aren't stuck, even while they're being stopped" {
  with_daily(_ => {
    for name in ["odilia", "tidy"] { Desk.set_errors(name, "x".repeat(300_000)) }

    expect switch("next", ["odilia", "tidy"]).stdout.contains("Keep next?")
    began = Clock.monotonic()
    expect run_command("back").exit_code == 0 and Clock.monotonic() - began < 1s
    expect is_back_on_daily() and not log().contains("printed")
  })
}
