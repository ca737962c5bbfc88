// These tests of helpers that are really readers mostly run the real worker on a simulated desktop.
import server/scenarios { CommandResult, run_command, wait, write_file }
import ./fake_desktop {
  Desk, DeskState, bold, is_back_on_daily, move_to, on_desktop, start_worker, starts_of, status,
  story, switch, with_daily, write_earlier_state,
}
import ./fake_speech { Loudspeaker, Voice, was_spoken }
import ./sample_profiles { helper_json, profile_json, reader_json }

with scenarios, Loudspeaker = Voice.new(), Desk = DeskState.new()

test "a program is known as a reader by its own name, or by its file's" {
  names: List<Text> = ["orca", "experimental-re"]
  for file in ["orca", "./orca", "/usr/bin/orca", "bin/experimental-reader"] {
    expect has_reader_name(Program { name: "zoom", command: [file, "--replace"] }, names)
  }

  for file in ["orcas", "/opt/orca/zoom", "/usr/bin/", "not-orca"] {
    expect not has_reader_name(Program { name: "zoom", command: [file, "orca"] }, names)
  }

  expect has_reader_name(Program { name: "orca", command: ["flatpak", "run", "x"] }, names)
}

test "a profile that lists a known reader as a helper is refused, and nothing changes" {
  with_daily("--other-reader odilia", _ => {
    (reader, helper) = each(("odilia", "orca"), ("orca", "odilia"))
    refusal = CommandResult {
      exit_code: 1,
      stdout: "{helper} is a screen reader, so it can't run beside {reader}.\n",
    }

    expect switch("next", [reader, helper], bold) == refusal and run_command("plan next") == refusal
    expect is_back_on_daily() and Desk.starts() == ["orca", "braille"]
  })
}

test "a trusted helper isn't started once the worker knows it as a reader" {
  with_daily(worker => {
    worker.signal(:term)
    _ = worker.wait_for_exit(10s)
    _ = start_worker("--other-reader braille")
    wait(2m)
    expect status().contains("Running: orca.") and starts_of("braille") == 1
    expect was_spoken("braille can't start: it's a screen reader")
  })
}

// Writes a profile with a reader and any one helper, named spare.
fn write_commands(name: Str, reader: [Text], helper: [Text]? = none) {
  var programs: List<Text> = [reader_json(name, reader)]
  if helper is some(command) { programs.push(helper_json("spare", command)) }
  write_file(name, profile_json(name, programs))
}

test "a profile that has the trusted reader as a helper is refused, and nothing changes" {
  on_desktop(() => {
    _ = start_worker()
    write_commands("old", ["python3", "old.py"])
    expect run_command("switch old").exit_code == 0 and run_command("confirm").exit_code == 0
    before = (story(), status(), Desk.starts())

    write_commands("new", ["python3", "new.py"], ["python3", "old.py"])
    refusal = CommandResult {
      exit_code: 1,
      stdout: "spare is a screen reader, so it can't run beside new.\n",
    }

    expect run_command("plan new") == refusal and run_command("switch new") == refusal
    expect (story(), status(), Desk.starts()) == before
    expect run_command("validate new").exit_code == 0
  })
}

test "a trusted helper that has its reader's command is left out" {
  on_desktop(() => {
    write_earlier_state([reader_json("odilia"), helper_json("spare", ["odilia"])])
    _ = start_worker()
    wait(2m)
    expect status().contains("Running: odilia.") and Desk.starts() == ["odilia"]
    expect was_spoken("spare can't start: it's a screen reader")
  })
}

table Script | command: List<Text> {
  plain      | ["python3", "a"]
  longer     | ["python3", "a", "b"]
  joined     | ["python3", "a b"]
}

data Attempt { reader: Script, helper: Script, is_kept: Bool }
type Attempts = List<Attempt> where it.size <= 6

test "a helper is refused exactly if it has its own reader's command, or the trusted one's" (
  attempts: Attempts,
) {
  set_time_limit(300s)
  on_desktop(() => {
    _ = start_worker()
    var trusted: Script? = none
    for at, attempt in attempts {
      move_to("/f{at}")  // The rule is only about the words.
      write_commands("next", attempt.reader.command, attempt.helper.command)
      is_own = attempt.helper == attempt.reader
      expect run_command("validate next").exit_code == if is_own { 2 } else { 0 }

      is_refused = is_own or trusted == attempt.helper
      for request in ["plan next", "switch next"] {
        result = run_command(request)
        expect result.exit_code == if is_refused { 1 } else { 0 }
        expect result.stdout.starts_with("spare is a screen reader") == is_refused
      }

      if is_refused { continue }
      expect run_command(if attempt.is_kept { "confirm" } else { "back" }).exit_code == 0
      if attempt.is_kept { trusted = attempt.reader }
    }
  })
}
