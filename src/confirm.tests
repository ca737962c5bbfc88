// These tests of when a confirmation counts run the real worker on a simulated desktop.
import tasks
import server/scenarios {
  CommandResult, HostProcess, run_command, set_disk_fault, start_command, wait,
}
import ./fake_desktop {
  Desk, DeskState, bold, daily_settings, is_back_on_daily, settings, state_folder, status, switch,
  with_daily, write_profile,
}
import ./fake_speech { Loudspeaker, Voice, was_spoken }

with scenarios, Loudspeaker = Voice.new(), Desk = DeskState.new()

test "a missed confirmation goes back, and a late one is refused" {
  with_daily(_ => {
    _ = switch("next", ["odilia", "zoom"], bold)
    wait(29s)
    expect status().contains("next is on trial")
    wait(2s)
    expect run_command("confirm")
      == CommandResult { exit_code: 1, stdout: "No profile is on trial.\n" }
    expect is_back_on_daily() and was_spoken("it wasn't confirmed in time")
  })
}

test "callers that stall can't put off the end of an unconfirmed trial" {
  with_daily(_ => {
    _ = switch("next", ["odilia"], bold)
    wait(29s)
    callers = List.filled_by(10, _ => start_command("", program: "loiter"))
    wait(2500ms)
    expect settings() == daily_settings and was_spoken("it wasn't confirmed in time")
    expect callers.all(caller => caller.exit_code() is none)
  })
}

test "when confirm and back race, the answer to confirm says what's trusted" {
  with_daily(_ => {
    _ = switch("next", ["odilia"], bold)
    (confirm, back) = simulate(only: [], () => {
      tasks.all(() => run_command("confirm"), () => run_command("back"))
    })

    expect back.exit_code == 0 and is_back_on_daily() == (confirm.exit_code != 0)
  })
}

test "a confirmation that comes before the speech check has passed isn't kept" {
  with_daily(_ => {
    write_profile("next", ["mute"], bold)
    _ = start_command("switch next")
    wait(3s)
    expect run_command("confirm").stdout.starts_with("That doesn't count now.")
    wait(10s)
    expect is_back_on_daily()
  })
}

fn expect_none_counted(confirms: [HostProcess], switch: HostProcess) {
  for confirm in confirms { expect confirm.wait_for_exit(1m) == 1 }

  expect switch.wait_for_exit(1m) == 0 and switch.stdout().contains("Keep next?")
  expect status().starts_with("Trusted profile: daily.\nnext is on trial")
  expect run_command("confirm") == CommandResult { stdout: "next is now trusted.\n" }
}

test "a key that's held during a slow switch doesn't confirm it" {
  with_daily(_ => {
    write_profile("next", ["orca", "braille"], `{"/rate":"90"}`)
    Desk.set_write_time(4500ms)
    switch = start_command("switch next")
    var confirms = List<HostProcess>()
    for _ in 0..90 {
      wait(30ms)
      confirms.push(start_command("confirm"))
    }

    expect_none_counted(confirms, switch)
  })
}

type Delay = nothing | slow_tool | slow_disk | stalled_log | paused_worker
type Milliseconds = Int where 50 <= it <= 1000

test "no confirmation from before the question counts, whatever holds the worker up" (
  delay: Delay,
  onset: Milliseconds,
  gap: Milliseconds,
) {
  set_time_limit(300s)
  with_daily(worker => {
    write_profile("next", ["orca", "braille"], `{"/rate":"90"}`)
    Desk.set_write_time(if delay is :slow_tool { 4s } else { 1s })
    switch = start_command("switch next")
    wait(1ms * onset)
    match delay {
      :nothing | :slow_tool => {}
      :slow_disk => set_disk_fault(:slow(200ms))
      :stalled_log => set_disk_fault(:stalled("{state_folder}/log.txt"))
      :paused_worker => worker.signal(:stop)
    }

    var confirms = List<HostProcess>()
    while not was_spoken("Keep next?") and switch.exit_code() is none {
      confirms.push(start_command("confirm"))
      wait(1ms * gap)
      if confirms.size == 3 { worker.signal(:cont) }
    }

    set_disk_fault(:ok)
    expect_none_counted(confirms, switch)
  })
}
