// These tests run the real worker and its commands on a simulated desktop.
import server/scenarios { CommandResult, run_command, wait, write_file }
import ./fake_desktop { Desk, DeskState, log, on_desktop, start_worker, status }
import ./fake_speech { Loudspeaker, Voice, was_spoken }

with scenarios, Loudspeaker = Voice.new(), Desk = DeskState.new()

test "the worker answers until it's told to stop" {
  on_desktop(() => {
    expect run_command("status").stderr.contains("no worker can be reached")
    worker = start_worker()
    expect status() == """
      Trusted profile: none yet.
      Running: nothing.
      Log: /home/ann/.local/state/safety-net/log.txt

      """

    worker.signal(:hup)
    expect worker.wait_for_exit(5s) is none
    worker.signal(each(:term, :int))
    expect worker.wait_for_exit(5s) == 0
    expect was_spoken("The safety net has stopped.") and log().contains("has stopped.")
  })
}

test "a second worker refuses to start" {
  on_desktop(() => {
    _ = start_worker()
    expect run_command("run --speech-socket speechd.sock")
      == CommandResult { exit_code: 2, stderr: "safety-net: a worker is already running\n" }
    expect run_command("status").exit_code == 0
  })
}

test "a damaged state stops the worker from starting" {
  on_desktop(() => {
    write_file("/home/ann/.local/state/safety-net/state.json", "\{")
    expect run_command("run --speech-socket speechd.sock").stderr.contains("can't start")
  })
}
