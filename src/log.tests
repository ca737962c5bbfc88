// These tests of what the log says run the real worker on a simulated desktop.
import server/scenarios { run_command, wait }
import ./fake_desktop { Desk, DeskState, log, status, story, switch, with_daily }
import ./fake_speech { Loudspeaker, Voice, was_spoken }

with scenarios, Loudspeaker = Voice.new(), Desk = DeskState.new()

table Ending | reason: Str {
  hesitation | "it wasn't confirmed in time"
  back       | "you asked to go back"
  exit       | "brief exited with 3"
  stop       | "the safety net was told to stop"
}

test "the log says why a trial ended" {
  with_daily(worker => {
    ending = each(Ending.all)
    _ = switch("next", ["odilia", if ending is :exit { "brief" } else { "zoom" }])
    match ending {
      :hesitation | :exit => {}
      :back => _ = run_command("back")
      :stop => worker.signal(:term)
    }

    wait(31s)
    expect story().filter(line => line.starts_with("The trial of next"))
      == ["The trial of next begins.", "The trial of next is over: {ending.reason}."]
  })
}

test "what the reader reads stays out of the log, even in the message that has the phrase" {
  with_daily(worker => {
    _ = switch("next", ["odilia"])
    Desk.set_ramble(each("Swordfish", "Swordfish * swordfish"))
    wait(11s)
    _ = run_command("confirm")
    expect was_spoken("Swordfish")
    expect not (log() + status() + worker.stdout() + worker.stderr()).contains("wordfish")
  })
}

test "a setting's value can't forge a line of the log" {
  with_daily(_ => {
    _ = switch("next", ["mute"], `{"/zoom":"2\n09:00 next is now trusted."}`)
    expect log().contains("next is now trusted.")
      and not story().any(line => line.starts_with("next"))
  })
}
