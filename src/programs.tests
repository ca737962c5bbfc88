import exec { Script }
import tasks
import server/scenarios { CommandResult, run_command }
import ./backlog { Backlog, Connections }
import ./capture { Streams }
import ./privacy { Runs }
import ./profile { Program }
import ./relay { Ear, Hearing }
import ./relay_helpers { beside_relay, relay_folder }

with scenarios, Capture = Streams.new(), Privacy = Runs.new()
with Backlog = Connections.new(relay_folder()), Ear = Hearing.new()

fn reader(name: Name) -> PlacedProgram {
  program = Program { name, command: [name], claims_speech: true, say: ["tell", "\{phrase}"] }
  PlacedProgram { program, folder: "/" }
}

fn zoom(file: Text) -> PlacedProgram {
  PlacedProgram { program: Program { name: "zoom", command: [file] }, folder: "/" }
}

fn take_over() -> Tracker { survivors.take_over(relay_folder(), "/state") }

fn launch(other_readers: [Text] = []) -> Launch {
  Launch { relay_address: "unix_socket:relay", other_readers, error_lines: 2 }
}

// Runs the steps as a program of their own, on a machine with a few others installed.
fn on_machine(steps: concurrent fn() -> u8) {
  orca = "Name:\torca\nState:\tS\nUid:\t0\n"
  scenarios.run(steps, autostart: false, files: [("/proc/77/status", orca)], () => {
    Exec.register("steady", Script { steps: [:sleep(24h)] })
    Exec.register("frozen", Script { steps: [:sleep(24h)], ignores_signals: true })
    Exec.register("broken", Script { steps: [:stderr("a\nb\nc"), :stdout("d")], code: 1 })
    Exec.register("brief", Script { steps: [:sleep(5s)], code: 3 })
    expect run_command("") == CommandResult {}
  })
}

// Returns an exit code, as `beside_relay` does. Programs also need their pipes to be read.
fn beside_capture<E>(steps: fn() fails E) -> u8 {
  beside_relay(() => tasks.cancel_when(steps, () => capture.serve(run => privacy.end_run(run))))
}

test "a second reader has to wait until the first is stopped, even a frozen one" {
  on_machine(() => beside_capture(() => {
    tracker = take_over()
    var programs = Programs.new(launch(), tracker)
    programs.start(reader("frozen"), trusted: none)
    expect programs.start(reader("steady"), trusted: none) fails ProgramError {
      message: "steady can't start: the last reader hasn't ended",
    }

    began = Clock.monotonic()
    expect programs.stop(reader("frozen")) is none
    expect 2s <= Clock.monotonic() - began < 3s

    programs.start(reader("steady"), trusted: none)
    expect programs.list() == [reader("steady")]
  }))
}

test "no reader starts beside one that the desktop started" {
  on_machine(() => beside_capture(() => {
    tracker = take_over()
    var programs = Programs.new(launch(["orca"]), tracker)
    expect programs.start(reader("steady"), trusted: none) fails e
      and e.message.ends_with("as process 77")
    expect programs.start(zoom("steady"), trusted: none) succeeds
  }))
}

test "a program that ends by itself is noticed" {
  on_machine(() => beside_capture(() => {
    tracker = take_over()
    var programs = Programs.new(launch(), tracker)
    programs.start(reader("steady"), trusted: none)
    programs.start(zoom("brief"), trusted: none)
    expect programs.take_exit() is none
    programs.wait_for_exit()
    expect programs.take_exit() == Exit { ending: "zoom exited with 3", printed: [] }
    expect programs.list() == [reader("steady")]
  }))
}

test "a program's last lines come with its exit, and its pipe is forgotten" {
  on_machine(() => beside_capture(() => {
    tracker = take_over()
    var programs = Programs.new(launch(), tracker)
    programs.start(zoom("broken"), trusted: none)
    programs.wait_for_exit()
    expect programs.take_exit()
      == Exit { ending: "zoom exited with 1", printed: ["zoom printed: b", "zoom printed: c"] }
    expect Capture.open_pipes().is_empty()
  }))
}

test "speech during a program's run leaves its lines out, and earlier speech doesn't" {
  has_speech = each(true, false)
  on_machine(() => beside_capture(() => {
    tracker = take_over()
    var programs = Programs.new(launch(), tracker)
    Privacy.note_speech()
    programs.start(zoom("broken"), trusted: none)
    if has_speech { Privacy.note_speech() }
    programs.wait_for_exit()
    expected: List<Text> = if has_speech {
      ["zoom's lines are left out, since they may repeat speech."]
    } else {
      ["zoom printed: b", "zoom printed: c"]
    }

    expect programs.take_exit()?.printed == expected
  }))
}
