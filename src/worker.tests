// These tests of how the worker starts, stops and takes commands run it on a simulated desktop.
import sockets { Credentials }
import server/scenarios { remove_file, run_command, start_command, wait, write_file }
import ./fake_desktop {
  Desk, DeskState, bold, daily_settings, is_back_on_daily, log, on_desktop, settings, start_worker,
  state_folder, status, story, switch, with_daily, write_profile,
}
import ./fake_speech { Loudspeaker, Voice, was_spoken }

with scenarios, Loudspeaker = Voice.new(), Desk = DeskState.new()

test "the worker answers until it's told to stop" {
  on_desktop(() => {
    expect run_command("status").stderr.contains("no worker can be reached")
    worker = start_worker()
    expect status() == """
      Trusted profile: none yet.
      Running: nothing.
      Log: {state_folder}/log.txt

      """

    worker.signal(:hup)
    worker.signal(:tstp)
    expect worker.wait_for_exit(5s) is none
    worker.signal(each(:term, :int))
    expect worker.wait_for_exit(5s) == 0
    expect was_spoken("The safety net has stopped") and log().contains("has stopped")
  })
}

test "a request from another user, or an unknown one, gets no answer and changes nothing" {
  with_daily(_ => {
    write_profile("next", ["odilia"], bold)
    request = each("switch next", "confirm", "back", "status")
    if request == "confirm" { _ = run_command("switch next") }
    before = (story(), settings())

    stranger = Credentials { process: 77, user: 1001, group: 0 }
    Sockets.peer_credentials.answer_next(each(:known(stranger), :unknown))
    result = run_command(request)
    expect result.exit_code == 2 and result.stdout == ""
    wait(5s)
    expect status().starts_with("Trusted profile: daily.")
    expect (story(), settings()) == before
  })
}

test "a damaged state stops the worker from starting" {
  on_desktop(() => {
    write_file("{state_folder}/state.json", "\{")
    expect run_command("run --speech-socket speechd.sock").stderr.contains("can't start")
    expect was_spoken("the worker can't start")
  })
}

test "the time limits are the ones that the worker was given" {
  with_daily("--speech-within 3s --confirm-within 8s --check-after 1m", _ => {
    wait(65s)
    expect log().count("Heard") == 3

    expect switch("next", ["mute"]).exit_code == 1 and log().contains("from mute in 3s")
    _ = switch("next", ["odilia"])
    wait(7s)
    expect status().contains("next is on trial")
    wait(2s)
    expect is_back_on_daily()
  })
}

test "switch waits for the end of a speech check that takes minutes" {
  with_daily("--speech-within 3m", _ => {
    write_profile("next", ["mute"], bold)
    command = start_command("switch next")
    expect command.wait_for_exit(4m) == 1 and command.stdout().contains("it was silent")
  })
}

type Minutes = Int where 0 <= it <= 600

test "a command that changes something says what it did, however long the worker is held up" (
  minutes: Minutes,
) {
  with_daily("--speech-within 24h --confirm-within 24h", worker => {
    write_profile("next", ["odilia"], bold)
    (request, outcome) = each(
      ("switch next", "Keep next?"),
      ("confirm", "next is now trusted."),
      ("back", "Using the trusted profile"),
    )

    if request != "switch next" { _ = run_command("switch next") }
    worker.signal(:stop)
    command = start_command(request)
    wait(1m * minutes)
    worker.signal(:cont)
    expect command.wait_for_exit(1m) == 0 and command.stdout().contains(outcome)
  })
}

test "stopping the worker during a trial restores the settings" {
  with_daily(worker => {
    _ = switch("next", ["odilia"], bold)
    worker.signal(:term)
    expect worker.wait_for_exit(10s) == 0 and settings() == daily_settings
    _ = start_worker()
    expect is_back_on_daily()
  })
}

test "a worker that's killed during a trial goes back when it's started again" {
  with_daily(worker => {
    _ = switch("next", ["odilia"], bold)
    remove_file("daily")  // The trusted profile doesn't depend on its file.
    if each(true, false) { worker.signal(:kill) } else { scenarios.power_loss() }
    _ = worker.wait_for_exit(1s)
    _ = start_worker()
    expect is_back_on_daily()
  })
}
