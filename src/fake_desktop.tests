// A simulated desktop for the scenario tests, with readers, a settings tool and a speech service.
import io
import net
import sockets
import streams
import system
import tasks
import unix
import server/scenarios {
  CommandResult, HostProcess, becomes_true, main_host, run_command, start_command, wait, write_file,
}
import ./fake_speech { say }
import ./main
import ./sample_profiles { helper_json, profile_json, reader_json }

pub const state_folder = "/home/ann/.local/state/safety-net"

pub fn state_path() -> Path { system.any_path(state_folder) }

pub type DeskState {
  settings: Map<Text, Text> = Map(),
  // Every reader and helper that has been started, in order.
  started: List<Text> = [],
  // The working folder of each program's latest run.
  folders: Map<Text, Text> = Map(),
  // The desktop's settings when the latest reader started.
  reader_settings: Text = "",
  is_frozen: Bool = false,
  // These readers are frozen from the start.
  muted: List<Text> = ["mute"],
  // These ones exit at once.
  broken: List<Text> = [],
  // What each program writes to standard error when it starts.
  errors: Map<Text, List<u8>> = Map(),
  // The latest reader's process id.
  pid: Int = 0,
  // The running reader says this, with what it's asked to say in place of any star.
  ramble: Text? = none,
  is_stuck: Bool = false,
  // How long the settings tool takes to write a value.
  write_time: Duration = 0s,
  // The settings tool refuses to change these.
  locked: List<Text> = ["/locked"],
  // It never answers about these.
  hanging: List<Text> = [],
  had_two_readers: Bool = false,
}

pub shared port Desk = DeskState {
  all_settings,
  put_setting,
  note_start,
  starts,
  note_folder,
  folder_of,
  note_reader_settings,
  settings_at_start,
  set_frozen,
  is_reader_frozen,
  set_muted,
  is_muted,
  set_broken,
  is_broken,
  set_errors,
  errors_of,
  note_pid,
  reader_pid,
  set_ramble,
  current_ramble,
  set_tool_stuck,
  is_tool_stuck,
  set_write_time,
  time_to_write,
  set_locked,
  is_locked,
  set_hanging,
  hangs_on,
  note_clash,
  had_clash,
}

pub fn DeskState.new() -> DeskState { DeskState {} }
fn DeskState.all_settings(self) -> Map<Text, Text> { @settings }
fn DeskState.note_start(edit self, name: Text) { @started.push(name) }
fn DeskState.starts(self) -> List<Text> { @started }
fn DeskState.note_folder(edit self, name: Text, folder: Text) { @folders[name] = folder }
fn DeskState.folder_of(self, name: Text) -> Text? { copy @folders.get(name) }
fn DeskState.note_reader_settings(edit self, found: Text) { @reader_settings = found }
fn DeskState.settings_at_start(self) -> Text { @reader_settings }
fn DeskState.set_frozen(edit self, is_frozen: Bool) { @is_frozen = is_frozen }
fn DeskState.is_reader_frozen(self) -> Bool { @is_frozen }
fn DeskState.set_muted(edit self, names: List<Text>) { @muted = names }
fn DeskState.is_muted(self, name: Text) -> Bool { @muted.has(name) }
fn DeskState.set_broken(edit self, names: List<Text>) { @broken = names }
fn DeskState.is_broken(self, name: Text) -> Bool { @broken.has(name) }
fn DeskState.set_errors(edit self, name: Text, printed: [u8]) { @errors[name] = printed }
fn DeskState.errors_of(self, name: Text) -> List<u8>? { copy @errors.get(name) }
fn DeskState.note_pid(edit self, pid: Int) { @pid = pid }
fn DeskState.reader_pid(self) -> Int { @pid }
fn DeskState.set_ramble(edit self, text: Text?) { @ramble = text }
fn DeskState.current_ramble(self) -> Text? { @ramble }
fn DeskState.set_tool_stuck(edit self, is_stuck: Bool) { @is_stuck = is_stuck }
fn DeskState.is_tool_stuck(self) -> Bool { @is_stuck }
fn DeskState.set_write_time(edit self, time: Duration) { @write_time = time }
fn DeskState.time_to_write(self) -> Duration { @write_time }
fn DeskState.set_locked(edit self, keys: List<Text>) { @locked = keys }
fn DeskState.is_locked(self, key: Text) -> Bool { @locked.has(key) }
fn DeskState.set_hanging(edit self, keys: List<Text>) { @hanging = keys }
fn DeskState.hangs_on(self, key: Text) -> Bool { @hanging.has(key) }
fn DeskState.note_clash(edit self) { @had_two_readers = true }
fn DeskState.had_clash(self) -> Bool { @had_two_readers }

fn DeskState.put_setting(edit self, key: Text, value: Text?) {
  if value is some(text) { @settings[key] = text } else { _ = @settings.swap_remove(key) }
}

// Returns the desktop's settings, as in "/a=1 /b=2".
pub fn settings() -> Text {
  Desk.all_settings().map((key, value) => "{key}={value}").sorted().join(" ")
}

fn dconf() -> u8 {
  if Desk.is_tool_stuck() { _ = tasks.sleep(forever) }
  match Env.args().map(word => "{word}") {
    [_, key, ..] if Desk.hangs_on(key) => _ = tasks.sleep(forever)
    ["read", key] => if Desk.all_settings().get(key) is some(value) { Console.print(value) }
    [_, key, ..] if Desk.is_locked(key) => return 1
    ["write", key, value] => {
      if Desk.time_to_write() > 0s { _ = tasks.sleep(Desk.time_to_write()) }
      Desk.put_setting(key, value)
    }
    ["reset", key] => Desk.put_setting(key, none)
    else => return 2
  }

  0
}

// Only one reader can listen on this port, so a second one is noticed.
const reader_port: net.Port = 7000

// Speaks what `tell` sends it, unless it's muted, it's frozen, or /voice is set to 0.
fn reader(name: Str) -> u8 {
  Desk.note_start(name)
  if Desk.is_broken(name) { return 1 }

  Desk.note_pid(Process.pid())
  Desk.set_frozen(Desk.is_muted(name))
  Desk.set_ramble(none)
  Desk.note_reader_settings(settings())
  if Desk.all_settings().get("/crash-after")?.to_int() is some(seconds) { return crash(seconds) }

  listener = match Net.listen("127.0.0.1", reader_port) {
    :ok(listener) => listener
    :failed(reason) => {
      if reason is :in_use { Desk.note_clash() }
      return 1
    }
  }

  tasks.workers(() => listener.next_client(), caller => read_aloud(caller) catch _ { return })
  0
}

// Takes a moment to start, says /greeting if that's set, and takes no requests.
fn crash(seconds: Int) -> u8 {
  _ = tasks.sleep(300ms)
  if Desk.all_settings().get("/greeting") is some(text) {
    speak(text) catch _ { return 2 }
  }

  _ = tasks.sleep(Duration.from_seconds(seconds))
  1
}

fn relay_socket() -> Path {
  socket = Env.get("SPEECHD_ADDRESS")?.after_prefix("unix_socket:") else panic("it has no address")
  "{socket}"
}

fn speak(text: Str) { _ = say(relay_socket(), text) }

// Sends requests to the relay without reading any answer, and crashes. Its first argument is how
// many milliseconds to pause after each, and the rest are the requests.
fn blurt() -> u8 {
  words = Env.args().map(word => "{word}")
  pause = words[0].to_int() else return 2
  connection = net.connect_at(relay_socket()) catch _ { return 2 }
  for request in words[1..] {
    connection.add("{request}\r\n") catch _ { break }
    if pause > 0 { _ = tasks.sleep(1ms * pause) }
  }

  1
}

fn read_aloud(caller: net.Conn) {
  var lines = streams.LineReader.new(system.no_limit)
  if not caller.next_line(edit lines) { return }
  if Desk.is_reader_frozen() or Desk.all_settings().get("/voice") == "0" { return }

  speak((Desk.current_ramble() else "*").replace("*", lines.line().utf8_lossy()))
}

fn tell() -> u8 {
  connection = net.connect("127.0.0.1", reader_port) catch _ { return 1 }
  connection.add("{Env.args()[0]}\n") catch _ { return 1 }
  0
}

// Speaks by itself, wherever its environment says that the speech service is.
fn spd_say() -> u8 {
  socket = Env.get("SPEECHD_ADDRESS")?.after_prefix("unix_socket:")
  path: Path = if socket is some(given) { "{given}" } else { "speechd.sock" }
  _ = say(path, "{Env.args()[0]}") catch _ { return 1 }
  0
}

// Sends the worker half a request, and then nothing.
fn loiter() -> u8 {
  worker = net.connect_at("{state_path()}/control.sock") catch _ { return 1 }
  worker.add(`"conf`) catch _ { return 1 }
  _ = tasks.sleep(forever)
  0
}

// Holds the programs' lock for a while, as one of a killed worker's does if it's slow to die.
fn linger() -> u8 {
  _lock = io.lock("{state_path()}/programs.lock") catch _ { return 1 }
  _ = tasks.sleep(8s)
  0
}

fn helper(name: Str, lifetime: Duration) -> u8 {
  expect Env.get("SPEECHD_ADDRESS") is none  // A helper's speech mustn't pass for the reader's.
  Desk.note_start(name)
  _ = tasks.sleep(lifetime)
  3
}

// Removes /zoom when it's told to stop, as a magnifier may turn itself off.
fn tidy() -> u8 {
  sockets.receive_signals([:term], signals => {
    _ = signals.next()
    print_errors("tidy")
    Desk.put_setting("/zoom", none)
    0
  })
}

// Prints its process id, and takes the given number of seconds to end after SIGTERM.
fn dawdle() -> u8 {
  seconds = Env.args()[0].to_int() else return 2
  sockets.receive_signals([:term], signals => {
    Console.print("{Process.pid()}")
    _ = signals.next()
    _ = tasks.sleep(Duration.from_seconds(seconds))
    0
  })
}

fn print_errors(name: Str) {
  printed = Desk.errors_of(name) else return
  _ = Stderr.write(printed)
  Console.print("hello")
}

fn other_program(name: Str) -> u8 {
  print_errors(name)
  if name != "dconf" and Disk.real_path(".") is :ok(folder) { Desk.note_folder(name, folder) }
  match name {
    "speechd" => fake_speech.serve()
    "speech-dispatcher" => 1
    "dconf" => dconf()
    "blurt" => blurt()
    "tell" => tell()
    "tidy" => tidy()
    "dawdle" => dawdle()
    "linger" => linger()
    "loiter" => loiter()
    "spd-say" => spd_say()
    "orca" | "orca2" | "odilia" | "fenrir" | "mute" => reader(name)
    "zoom" | "braille" => helper(name, forever)
    "python3" => if Env.get("SPEECHD_ADDRESS") is none {
      helper(name, forever)
    } else {
      reader(name)
    }
    "brief" => helper(name, 1s * (Desk.all_settings().get("/brief-for")?.to_int() else 15))
    else => 127
  }
}

pub fn on_desktop(scene: fn()) {
  Desk.put_setting("/rate", "50")
  Desk.put_setting("/theme", "'light'")
  scenarios.run(
    main.main,
    autostart: false,
    settings: ["HOME=/home/ann"],
    files: [("/proc/1/status", "Name:\tinit\nState:\tS\nUid:\t0\n")],
    other_programs: name => other_program(name),
    () => {
      _ = start_command("", program: "speechd")
      scene()
    },
  )

  expect not Desk.had_clash()
}

pub fn start_worker(options: Str = "") -> HostProcess {
  worker = start_command("run --speech-socket speechd.sock {options}")
  expect becomes_true(10s, () => run_command("status").exit_code == 0)
  worker
}

pub fn kill_worker(worker: HostProcess) {
  worker.signal(:kill)
  expect worker.wait_for_exit(1s) is not none
}

pub fn kill_reader() { scenarios.process_with_pid(Desk.reader_pid()).signal(:kill) }

// Starts the worker again if a fault has ended it, and gives it time to finish any repairs. One
// that has been told to stop may still answer a command, so an answer doesn't show that it's
// staying.
pub fn recover(worker: HostProcess) {
  if worker.wait_for_exit(10s) is not none { _ = start_worker() }
  wait(60s)
}

// Has commands start in a new folder from now on, and leaves an empty one at the old path.
pub fn move_to(folder: Path) {
  main_host().run_function(() => {
    {
      left = system.any_path(io.real_path("."))
      io.rename(left, folder)
      io.make_folders(left)
    } catch e {
      panic("{e}")
    }
  })
}

pub fn remove(path: Path) {
  main_host().run_function(() => io.remove(path) catch e { panic("{e}") })
}

pub fn exists(path: Path) -> Bool {
  main_host().run_function(() => io.exists(path) catch e { panic("{e}") })
}

pub fn starts_of(name: Str) -> Int { Desk.starts().count(started => started == name) }

pub fn status() -> Text { run_command("status").stdout }

pub fn log() -> Text { scenarios.read_file("{state_folder}/log.txt") else "" }

// Returns the log's lines without their times.
pub fn log_entries() -> List<Text> {
  text = log()
  text.lines().map(line => copy (line.cut(' ').1 else panic("a line begins with its time")))
}

// Returns the log's entries, except those that have a random phrase.
pub fn story() -> List<Text> {
  log_entries().filter(entry => not entry.contains("Speech check"))
}

// Puts a profile on trial. The first of its programs is the reader, and `settings` is JSON.
pub fn switch(name: Str, programs: [Str], settings: Str = "\{}") -> CommandResult {
  write_profile(name, programs, settings)
  run_command("switch {name}")
}

pub fn write_profile(name: Str, programs: [Str], settings: Str) {
  helpers = programs[1..].map(helper => helper_json(helper))
  write_file(name, profile_json(name, [reader_json(programs[0])] + helpers, settings))
}

pub fn trust(name: Str, programs: [Str], settings: Str = "\{}") {
  expect switch(name, programs, settings).exit_code == 0 and run_command("confirm").exit_code == 0
}

// Writes a state that trusts daily, as the worker saved one before it recorded a trial's folder.
pub fn write_earlier_state(programs: [Text]) {
  trusted = profile_json("daily", programs, "\{}")
  saved = `{"trusted":` + trusted + `,"originals":{},"undo":{}}`
  write_file("{state_folder}/state.json", saved)
}

pub const daily_settings = "/rate=60 /theme='light'"

// Runs a scene in which the profile `daily` is already trusted.
pub fn with_daily(options: Str = "", scene: fn(HostProcess)) {
  on_desktop(() => {
    worker = start_worker(options)
    expect switch("daily", ["orca", "braille"], `{"/rate":"60"}`).exit_code == 0
    expect run_command("confirm") == CommandResult { stdout: "daily is now trusted.\n" }
    scene(worker)
  })
}

pub fn is_back_on_daily() -> Bool {
  lines = status().lines().map(line => copy line)
  lines.size == 3
    and lines[0] == "Trusted profile: daily."
    and lines[1] is "Running: orca, braille." | "Running: braille, orca."
    and settings() == daily_settings
}

// A trial with these changes one of daily's settings, adds one and removes one.
pub const bold = `{"/rate":"90","/zoom":"2","/theme":null}`
pub const bold_settings = "/rate=90 /zoom=2"

// Returns whether next has replaced daily, with odilia as its only program and these settings.
pub fn is_on_next(expected_settings: Str) -> Bool {
  status().starts_with("Trusted profile: next.\nEarlier profiles: daily.\nRunning: odilia.\nLog")
    and settings() == expected_settings
}
