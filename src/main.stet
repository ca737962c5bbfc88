// safety-net: switches a desktop between assistive setups, and keeps speech working.
import cli
import exec
import io
import net
import printf
import settings
import system
import ./control { Request }
import ./desktop
import ./folder { Folder }
import ./known_readers
import ./only_worker
import ./privacy
import ./profile { Name, Profile }
import ./relay
import ./speech { Service }
import ./state
import ./tail
import ./trial
import ./worker

// A trial is the only way for a profile to become trusted.
claim never uses state.State.trust except [worker.Worker.trust]
claim never uses worker.Worker.trust except [worker.Worker.run_trial]
claim never uses state.State.revert except [worker.Worker.try_earlier]
claim never uses worker.Worker.close_trial except [worker.Worker.trust, worker.Worker.try_earlier]
claim never uses worker.Worker.try_earlier except [worker.Worker.revert]
claim never uses trial.Trial.ask except [worker.Worker.ask_to_confirm]
claim never uses trial.Trial.confirm except [worker.Worker.serve_during_trial]

// So that each trial or revert that fails is undone, they only start in one place.
claim never uses worker.Worker.run_trial except [worker.Worker.serve_round]
claim never uses worker.Worker.revert except [worker.Worker.serve_round]

// Only speech that has come through the relay counts, and never the worker's own.
claim never uses relay.Ear.hear except [relay.pass_answers]

// A program's lines only come out through the function that leaves out private ones.
claim never uses tail.Tail.list except [privacy.Runs.screen]
claim never uses privacy.Privacy.screen except [privacy.take_entries]

// Only a trial changes a setting, and only its saved undo changes one back.
claim never uses desktop.Store.put except [desktop.apply, desktop.restore]
claim never uses desktop.apply except [worker.Worker.run_trial, worker.Worker.try_earlier]
claim never uses state.State.begin_trial except [worker.Worker.run_trial, worker.Worker.try_earlier]
claim never uses desktop.restore except [worker.Worker.restore_settings]

// A child can print whatever has become of the worker's terminal or disk, since it shares neither.
claim before exec.start(_, given) {
  given.output is :discard | :pipe and given.error is :discard | :pipe
}

// Switches between assistive setups, and returns to the trusted one if a trial goes silent.
data Options {
  state: cli.File?,  // the worker's folder, in place of ~/.local/state/safety-net
  command: Action,
}

type Action =
  | run(RunOptions)           // be the worker, which the other commands talk to
  | plan(file: cli.File)      // list what a switch would stop, change and start
  | switch(file: cli.File)    // put a profile on trial
  | confirm                   // keep the profile that's on trial
  | back                      // return to the trusted profile, with a fresh reader
  | revert(name: Name?)       // return to the newest earlier profile that speaks, or to NAME
  | status                    // say what's trusted, on trial and running
  | validate(file: cli.File)  // look for mistakes in a profile

type TimeLimit = Duration where it > 0s, "must be more than 0s"
type Count = Int where it >= 0, "must be 0 or more"

data RunOptions {
  speech_within: TimeLimit = 10s,  // how long a test phrase may take to reach the speech service
  confirm_within: TimeLimit = 30s,  // how long the tester has to confirm
  check_after: TimeLimit = 5m,  // how long a trusted reader may be quiet before a check
  revert_after: Count = 3,  // how many failures of that reader in a row bring a revert, or 0
  error_lines: Count = 20,  // how many lines of standard error to log when a program ends, or 0
  log_private_lines: Bool,  // log them even if they may repeat speech, such as a password
  speech_socket: cli.File?,  // where Speech Dispatcher listens, if not the usual place
  settings_tool: Text = "dconf",  // a program with dconf's read, write and reset commands
  other_readers: List<Text>,  // a reader that the desktop may start by itself, besides orca
}

Options is cli.Cli { state as "--state FOLDER", command as "COMMAND" }

RunOptions is cli.Cli {
  settings_tool as "--settings-tool PROGRAM"
  other_readers as "--other-reader NAME"
}

// The command couldn't do its job, for a reason that's worded for the user.
data Failure { message: Text }

fn state_folder(options: Options) -> Folder {
  path = options.state?.path()
    else settings.path("XDG_STATE_HOME/safety-net")
    else settings.path("HOME/.local/state/safety-net")
    else fail Failure { message: "HOME isn't set, so pass --state" }
  Folder { path }
}

fn run_worker(folder: Folder, options: RunOptions) -> u8 {
  socket = options.speech_socket?.path()
    else settings.path("XDG_RUNTIME_DIR/speech-dispatcher/speechd.sock")
    else fail Failure { message: "XDG_RUNTIME_DIR isn't set, so pass --speech-socket" }
  config = worker.Config {
    folder,
    service: Service { socket },
    speech_within: options.speech_within,
    confirm_within: options.confirm_within,
    check_after: options.check_after,
    revert_after: options.revert_after,
    error_lines: options.error_lines,
    logs_private_lines: options.log_private_lines,
    settings_tool: options.settings_tool,
    other_readers: options.other_readers + known_readers.usual_names,
  }

  worker.run(config) catch e {
    if e is only_worker.AlreadyRunning(_) {
      fail Failure { message: "a worker is already running" }
    }

    // At login there's no reader yet to read the message out, so it's spoken too if that's
    // possible.
    message = "the worker can't start in {folder.path.display()}: {e}"
    config.service.announce("Safety net: {message}") catch _ {}
    fail Failure { message }
  }

  0
}

fn ask_worker(folder: Folder, request: Request) -> u8 {
  connection = net.connect_at(folder.control_socket()) catch e {
    fail Failure { message: "no worker can be reached ({e}). Start one with: safety-net run" }
  }

  reply = control.ask(connection, request) catch e {
    fail Failure { message: "the worker didn't answer: {e}" }
  }

  for line in reply.lines { Console.print(printf.replace_control_chars(line)) }

  if reply.is_ok { 0 } else { 1 }
}

fn read_profile(file: cli.File) -> Profile {
  source = io.read(file.path()) catch e { fail Failure { message: "{e}" } }
  profile.parse(source) catch e { fail Failure { message: "{file}: {e}" } }
}

fn perform(options: Options) -> u8 {
  match options.command {
    :run(run_options) => run_worker(state_folder(options), run_options)
    :plan(file) => ask_worker(state_folder(options), :plan(read_profile(file)))
    :switch(file) => ask_worker(state_folder(options), :switch(read_profile(file)))
    :confirm => ask_worker(state_folder(options), :confirm(trial.uptime()))
    :back => ask_worker(state_folder(options), :back)
    :revert(name) => ask_worker(state_folder(options), :revert(name))
    :status => ask_worker(state_folder(options), :status)
    :validate(file) => {
      candidate = read_profile(file)
      if known_readers.unmarked_reader(candidate, none, known_readers.usual_names)
          is some(mistake) {
        fail Failure { message: "{file}: {mistake}" }
      }

      Console.print("{candidate.name} is a valid profile.")
      0
    }
  }
}

fn main() -> u8 {
  options = cli.read<Options>("safety-net") catch e { return cli.report(e) }
  perform(options) catch e {
    message: Text = match e {
      Failure(failure) => failure.message
      settings.Invalid(invalid) => "{invalid}"
    }

    io.report(2, "safety-net: {system.unquoted_line(message)}")
  }
}
