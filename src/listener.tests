// This test deletes the real worker's sockets, on a simulated desktop.
import server/scenarios { HostProcess, run_command, start_command, wait }
import ./fake_desktop {
  Desk, DeskState, bold, exists, log, remove, starts_of, state_path, switch, with_daily,
}
import ./fake_speech { Loudspeaker, Voice }

with scenarios, Loudspeaker = Voice.new(), Desk = DeskState.new()

table Loss | sockets: List<Text> {
  speech   | ["speech.sock"]
  control  | ["control.sock"]
  both     | ["speech.sock", "control.sock"]
}

type Losses = List<(Loss, u8)> where it.size <= 4
type Activity = idle | on_trial | held_up

test "a deleted socket is back in 5 seconds and costs nothing, whatever the worker is doing" (
  activity: Activity,
  losses: Losses,
) {
  set_time_limit(300s)
  with_daily("--confirm-within 10m", _ => {
    if activity is not :idle { _ = switch("next", ["odilia"], bold) }
    var waiting: HostProcess? = none
    if activity is :held_up {
      // Going back now takes 8 seconds, and a command waits its turn meanwhile.
      Desk.set_tool_stuck(true)
      Loudspeaker.set_mood(:hung)
      _ = start_command("back")
      wait(100ms)
      waiting = start_command("status")
    }

    for (loss, pause) in losses {
      wait(100ms + 10ms * Int(pause))
      for name in loss.sockets { remove("{state_path()}/{name}") }
      wait(5s)
      for name in loss.sockets { expect exists("{state_path()}/{name}") }
    }

    Desk.set_tool_stuck(false)
    Loudspeaker.set_mood(:working)
    match activity {
      :idle => expect Desk.starts() == ["orca", "braille"]
      :on_trial => expect run_command("confirm").exit_code == 0 and starts_of("odilia") == 1
      :held_up => expect waiting?.wait_for_exit(10s) == 0
    }

    wait(30s)
    checks = log().count("Heard")
    expect run_command("back").exit_code == 0
    wait(3s)
    expect log().count("Heard") == checks + 1
  })
}
