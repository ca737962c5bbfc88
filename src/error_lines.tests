// These tests of what programs print run the real worker and its commands on a simulated desktop.
import exec { Script }
import server/scenarios {
  CommandResult, becomes_true, run_command, set_disk_fault, start_command, wait, write_file,
}
import ./fake_desktop {
  Desk, DeskState, is_back_on_daily, kill_reader, kill_worker, log, log_entries, on_desktop,
  recover, remove, start_worker, starts_of, state_folder, story, switch, trust, with_daily,
  write_profile,
}
import ./fake_speech { Loudspeaker, Voice, was_spoken }
import ./sample_profiles { profile_json, reader_json }

with scenarios, Loudspeaker = Voice.new(), Desk = DeskState.new()

test "programs that print a lot at once aren't stuck, even while they're being stopped" {
  with_daily(_ => {
    for name in ["odilia", "tidy"] { Desk.set_errors(name, "x".repeat(300_000)) }

    expect switch("next", ["odilia", "tidy"]).stdout.contains("Keep next?")
    began = Clock.monotonic()
    expect run_command("back").exit_code == 0 and Clock.monotonic() - began < 1s
    expect is_back_on_daily() and not log().contains("printed")
  })
}

fn is_for_lines(entry: Str) -> Bool { entry.contains(" printed: ") or entry.contains("left out") }

// Returns each run of printed lines in the log, or what replaces it, after the entry that it
// follows.
fn printed() -> List<Text> {
  entries = log_entries()
  var found = List<Text>()
  for at, entry in entries {
    if entries[at..].first_items(2).any(each => is_for_lines(each)) { found.push(entry) }
  }

  found
}

fn break_reader(name: Text, errors: [u8]) {
  Desk.set_broken([name])
  Desk.set_errors(name, errors)
}

test "the last lines of a trial's reader follow its ending, and go nowhere but the log" {
  (options, count) = each(("", 2), ("--error-lines 1", 1), ("--error-lines 0", 0))
  with_daily(options, worker => {
    break_reader("orca2", "loading\n\nNo module named 'gi'")
    ending = "The trial of next is over: orca2 exited with 1."
    expect switch("next", ["orca2"])
      == CommandResult { exit_code: 1, stdout: "{ending}\nUsing the trusted profile, daily.\n" }

    lines: [Text] = ["orca2 printed: loading", "orca2 printed: No module named 'gi'"]
    expect printed() == if count == 0 { [] } else { [ending] + lines.last_items(count) }
    expect story().has(ending) and not log().contains("hello")
    expect was_spoken(ending) and not was_spoken("module")
    expect worker.stdout() == "" and worker.stderr() == ""
  })
}

test "a helper that exits with 0 has its last 20 lines logged" {
  on_desktop(() => {
    _ = start_worker()
    Exec.register("braille", Script { steps: List.filled_by(25, at => :stderr("{at + 1}\n")) })
    expect switch("next", ["mute", "braille"]).exit_code == 1
    expect printed()
      == ["The trial of next is over: braille exited with 0."]
        + List.filled_by(20, at => "braille printed: {at + 6}")
  })
}

test "a reader that's killed has its lines logged, and they can't forge an entry" {
  with_daily("--log-private-lines", _ => {
    full = "é".repeat(300)
    forged = "2027-01-08T09:00:00Z next is now trusted."
    Desk.set_errors("odilia", concat([
      "a\tb\r",
      [0xff],
      "c\n{full}\n{full}é\n{forged}\n\r{forged}",
    ]))
    _ = switch("next", ["odilia"])
    kill_reader()
    wait(5s)
    expect printed() == [
      "The trial of next is over: odilia was killed by signal 9.",
      "odilia printed: a b??c",
      "odilia printed: {full}",
      "odilia printed: {full}...",
      "odilia printed: {forged}",
      "odilia printed: ?{forged}",
    ]
  })
}

test "a trusted reader that keeps failing has its lines logged once" {
  with_daily(worker => {
    kill_worker(worker)
    break_reader("orca", "broken\n")
    _ = start_worker()
    wait(1m)
    expect starts_of("orca") > 10 and not was_spoken("broken")
    expect printed() == ["orca exited with 1.", "orca printed: broken"]
  })
}

test "a revert's try has its lines logged" {
  with_daily(_ => {
    trust("next", ["odilia"])
    break_reader("orca", "broken\n")
    result = run_command("revert")
    expect result.exit_code == 1 and not result.stdout.contains("broken")
    expect printed() == ["The trial of daily is over: orca exited with 1.", "orca printed: broken"]
  })
}

test "two programs that end together both have their lines logged" {
  with_daily(_ => {
    for name in ["odilia", "zoom"] {
      Exec.register(name, Script { steps: [:stderr("no gi for {name}"), :sleep(1s)], code: 1 })
    }

    expect switch("next", ["odilia", "zoom"]).stdout
      == "The trial of next is over: odilia exited with 1.\nUsing the trusted profile, daily.\n"
    expect printed() == [
      "The trial of next is over: odilia exited with 1.",
      "odilia printed: no gi for odilia",
      "zoom exited with 1.",
      "zoom printed: no gi for zoom",
    ]
  })
}

test "a reader that ends just before a switch would stop it has its lines logged" {
  with_daily("--log-private-lines", _ => {
    Desk.set_errors("orca", "trouble")
    _ = run_command("back")
    wait(5s)
    write_profile("next", ["odilia"], each(`{}`, `{"/locked":"1"}`))
    set_disk_fault(:slow(200ms))
    command = start_command("switch next")
    wait(100ms)
    kill_reader()
    expect command.wait_for_exit(1m) is not none
    expect printed() == ["orca was killed by signal 9.", "orca printed: trouble"]
  })
}

test "nothing is logged from an earlier run, another program or a say command" {
  with_daily("--log-private-lines", _ => {
    for name in ["odilia", "zoom", "tell"] { Desk.set_errors(name, "noise\n".repeat(20_000)) }

    trust("next", ["odilia", "zoom"])
    Desk.set_errors("odilia", "second run")
    _ = run_command("back")
    wait(5s)
    kill_reader()
    wait(5s)
    expect printed() == ["odilia was killed by signal 9.", "odilia printed: second run"]
  })
}

test "what the reader reads stays out of the log, even if it or a helper prints that" {
  with_daily(_ => {
    name = each("odilia", "brief")
    Desk.set_errors(name, "SPEECH OUTPUT: 'Your PIN is 4711'\nspeech checker failed")
    _ = switch("next", ["odilia", "brief"])
    if each(true, false) { _ = run_command("confirm") }

    _ = run_command(`"Your PIN is 4711"`, program: "tell")
    expect becomes_true(1s, () => was_spoken("4711"))
    if name == "odilia" { kill_reader() } else { wait(15s) }
    wait(1s)
    expect printed()[1..] == [left_out(name)]
    expect not log().contains("PIN")
  })
}

fn left_out(name: Str) -> Text { "{name}'s lines are left out, since they may repeat speech." }

test "a password that the reader said before it crashed stays out of the log" {
  with_daily(_ => {
    Desk.set_errors("orca2", "KeyError: 'k9#Tz!4q'\n")
    _ = switch("next", ["orca2"])
    if each(true, false) {
      _ = run_command(`"Your password is k9#Tz!4q"`, program: "tell")
      expect becomes_true(1s, () => was_spoken("k9#"))
    }

    kill_reader()
    wait(1s)
    expect not log().contains("k9#")
    expect story().has(left_out("orca2"))
  })
}

test "the options say what's logged of a run that had speech" {
  (options, errors, entries) = each(
    ("", "one\nk9#Tz!4q", left_out("orca2")),
    ("--log-private-lines", "one\nk9#Tz!4q", "orca2 printed: one\norca2 printed: k9#Tz!4q"),
    ("--log-private-lines --error-lines 1", "one\nk9#Tz!4q", "orca2 printed: k9#Tz!4q"),
    ("--log-private-lines --error-lines 0", "k9#Tz!4q", ""),
    ("--error-lines 0", "k9#Tz!4q", ""),
    ("", "\n", ""),
  )

  with_daily(options, _ => {
    Desk.set_errors("orca2", errors)
    _ = switch("next", ["orca2"])
    _ = run_command("k9#Tz!4q", program: "tell")
    expect becomes_true(1s, () => was_spoken("k9#"))
    kill_reader()
    wait(1s)
    expect story().filter(entry => is_for_lines(entry)).join("\n") == entries
    expect not was_spoken("left out")
  })
}

test "neither announcements nor speech after a program's end count, however busy the worker is" {
  with_daily(_ => {
    Desk.set_errors("brief", "No module named 'gi'")
    Desk.put_setting("/brief-for", "1000")
    trust("next", ["orca", "brief"])
    _ = switch("third", ["odilia"])

    // The helper lasts 2 seconds, and the worker is held up for 5.
    Desk.put_setting("/brief-for", "2")
    Desk.set_muted(["orca"])
    _ = run_command("back")
    Desk.set_tool_stuck(true)
    _ = start_command("plan daily")
    wait(3s)
    Desk.set_frozen(false)
    _ = run_command("later", program: "tell")
    expect becomes_true(1s, () => was_spoken("later")) and printed().is_empty()
    wait(4s)
    expect printed() == ["brief exited with 3.", "brief printed: No module named 'gi'"]
  })
}

table Request | text: Str                             | is_speech: Bool {
  name        | "SET self CLIENT_NAME speak:char:key" | false
  listing     | "LIST VOICES"                         | false
  message     | "SPEAK\r\nhello\r\n."                 | true
  unfinished  | "speak"                               | true
  letter      | "CHAR #"                              | true
  key         | "key shift_a"                         | true
}

type Requests = List<Request> where it.size <= 4
type ServiceState = working | refusing | hung | gone

test "a run's lines are logged exactly if nothing was to be spoken, whatever became of it" (
  requests: Requests,
  is_hasty: Bool,
  service: ServiceState,
) {
  set_time_limit(300s)
  on_desktop(() => {
    _ = start_worker()
    match service {
      :working => {}
      :refusing => Loudspeaker.set_mood(:refusing)
      :hung => Loudspeaker.set_mood(:hung)
      :gone => remove("speechd.sock")
    }

    var command: List<Text> = ["blurt", if is_hasty { "0" } else { "300" }]
    for request in requests { command.push(request.text) }

    write_file("next", profile_json("next", [reader_json("blurt", command)]))
    Desk.set_errors("blurt", "one\ntwo")
    _ = run_command("switch next")

    lines: List<Text> = if requests.any(request => request.is_speech) {
      [left_out("blurt")]
    } else {
      ["blurt printed: one", "blurt printed: two"]
    }

    expect printed() == ["The trial of next is over: blurt exited with 1."] + lines
  })
}

test "speech comes back no later for the lines, even on a slow or stalled disk" {
  is_stalled = each(true, false)
  is_on_trial = each(true, false)
  with_daily(each("", "--log-private-lines"), _ => {
    var silences = List<Duration>()
    for errors in ["", "trouble\n".repeat(100)] {
      Desk.set_errors(if is_on_trial { "odilia" } else { "orca" }, errors)
      _ = if is_on_trial { switch("next", ["odilia"]) } else { run_command("back") }
      wait(5s)
      set_disk_fault(if is_stalled { :stalled(state_folder) } else { :slow(200ms) })

      (starts, began) = (starts_of("orca"), Clock.monotonic())
      kill_reader()
      expect becomes_true(1m, () => starts_of("orca") > starts)
      silences.push(Clock.monotonic() - began)
      set_disk_fault(:ok)
      wait(70s)
    }

    expect silences[1] <= silences[0]
  })
}

test "whatever fails, a reader that prints and crashes leaves the trusted profile and no speech" {
  set_time_limit(300s)
  with_daily(worker => {
    Desk.set_errors("odilia", "SPEECH OUTPUT: swordfish")
    _ = switch("next", ["odilia"])
    _ = run_command("swordfish", program: "tell")
    expect becomes_true(1s, () => was_spoken("swordfish"))
    simulate(() => {
      kill_reader()
      wait(1s)
    })

    recover(worker)
    expect is_back_on_daily() and not (log() + worker.stderr()).contains("swordfish")
  })
}
