// The worker. One task owns all of its state and makes every decision, while others relay speech.
part worker_events, worker_guard, worker_revert, worker_trial, worker_trusted

import cores
import io
import net
import sockets
import tasks
import unix
import ./backlog { Backlog, Connections }
import ./capture { Capture, Streams }
import ./control
import ./desktop { Dconf, Store }
import ./folder { Folder }
import ./history
import ./known_readers
import ./listener { Clients, Listener }
import ./only_worker
import ./pace { Pace }
import ./placed { PlacedProfile, PlacedProgram }
import ./plan { Plan, Settings }
import ./privacy { Privacy, Runs }
import ./profile { Name, Profile }
import ./programs { Launch, Programs }
import ./relay { Ear, Hearing }
import ./speech { Service }
import ./speech_check { Check }
import ./state { State }
import ./strays { Stray }
import ./streak { Streak }
import ./survivors { Tracker }
import ./trial { Trial, uptime }

pub data Config {
  folder: Folder,
  service: Service,
  speech_within: Duration,
  confirm_within: Duration,
  check_after: Duration,
  revert_after: Int,
  error_lines: Int,
  logs_private_lines: Bool,
  settings_tool: Text,
  other_readers: List<Text>,
}

type Worker {
  config: Config,
  signals: read sockets.SignalQueue,
  tracker: read Tracker,
  programs: Programs,
  state: State,
  // The trusted profile runs here if the state has no folder for it.
  starting_folder: Text,
  streak: Streak,
  // The state's file may differ from `state`.
  needs_save: Bool = false,
  trial: Trial? = none,
  upkeep: Upkeep = Upkeep {},
  next_stray_search: MonotonicTime = MonotonicTime.distant_past(),
  // The `switch`, `confirm` or `revert` command that's waiting to hear how the trial goes.
  trial_caller: net.Conn? = none,
  // The `back` command that's waiting for the trusted profile.
  back_caller: net.Conn? = none,
}

// Runs until SIGTERM or Ctrl-C. It can only fail while it's starting.
pub fn run(config: Config) {
  claim before sockets.receive_signals(caught, _) { caught.has(:hup) and caught.has(:tstp) }

  // A second worker ends, starts and changes nothing while the first is running.
  claim before survivors.end_earlier_survivors(_) {
    only_worker.reserve returned _ and io.lock returned _
  }

  claim before Worker.serve(_) { only_worker.reserve returned _ }
  claim never uses ProcessControl except [survivors.end_earlier_survivors, Tracker.end_survivors]

  // Printing stops every task for as long as nobody reads it.
  claim never uses Stdout
  claim never uses Stderr
  claim never uses Console

  // Closing the terminal, or Ctrl-Z, would end speech. So those signals are caught and ignored.
  sockets.receive_signals([:term, :int, :hup, :tstp], signals => {
    folder = config.folder
    _reservation = only_worker.reserve(folder)
    relay_listener = Listener.open(folder, folder.relay_socket())

    // A damaged state is found first, so that a surviving reader isn't ended for nothing.
    saved = state.load(folder.state())
    state_folder = absolute_path(folder)
    tracker = survivors.take_over(folder, state_folder)
    var worker = Worker {
      config,
      signals,
      tracker,
      programs: Programs.new(launch(config, state_folder), tracker),
      state: saved,
      starting_folder: placed.working_folder(),
      streak: Streak.new(config.revert_after),
    }

    control_listener = Listener.open(folder, folder.control_socket())
    with Store = Dconf { tool: config.settings_tool, marked: tracker.marked_start(:settings_tool) },
        Ear = Hearing.new(),
        Backlog = Connections.new(folder),
        Capture = Streams.new(),
        Privacy = Runs.new(config.logs_private_lines),
        Clients = listener.new_queue() {
      tasks.cancel_when(
        () => worker.serve(),
        () => {
          _ = tasks.race(
            () => control_listener.serve(),
            () => serve_relay(relay_listener, config.service),
            () => capture.serve(on_end: run => privacy.end_run(run)),
          )
        },
      )
    }
  })
}

fn serve_relay(socket: Listener, service: Service) {
  with Clients = listener.new_queue() {
    tasks.cancel_when(() => relay.serve(service), () => socket.serve())
  }
}

fn absolute_path(folder: Folder) -> Text {
  match Disk.real_path(folder.path) {
    :ok(absolute) => absolute
    :failed(reason) => fail io.error(folder.path, reason)
  }
}

// The relay's address is absolute, since a reader may change its working folder.
fn launch(config: Config, state_folder: Str) -> Launch {
  Launch {
    relay_address: "unix_socket:{state_folder}/{folder.relay_socket_name}",
    other_readers: config.other_readers,
    error_lines: config.error_lines,
  }
}

fn Worker.serve(edit self) {
  // It goes back before it takes any other command, both at the start and after a trial or a revert
  // that fails.
  claim before Worker.guard_trusted(_) {
    Worker.go_back called
      and (after Worker.run_trial(_, _) failed _ { Worker.go_back called })
      and after Worker.revert(_, _) failed _ { Worker.go_back called }
  }

  @go_back("The safety net has started.")
  while @serve_round() {}
}

// Guards the trusted profile, and then sees a trial or a revert through. Returns false once the
// worker has stopped.
fn Worker.serve_round(edit self) -> Bool {
  claim after Worker.run_trial(left, _) failed _ { desktop.tried_to_restore(left.state.undo) }
  claim after Worker.revert(left, _) failed _ { desktop.tried_to_restore(left.state.undo) }

  departure = @guard_trusted() catch interruption { return @handle(interruption) }
  match departure {
    :switch(candidate) => @run_trial(placed.here(candidate)) catch interruption {
      return @handle(interruption)
    }
    :revert(cause) => @revert(cause) catch interruption { return @handle(interruption) }
  }

  true
}

// Returns false if the worker has stopped.
fn Worker.handle(edit self, interruption: Interruption) -> Bool {
  claim desktop.tried_to_restore(old @state.undo)

  match interruption {
    :go_back(reason, details) => @go_back(@explain(reason), details)
    :stop => @shut_down()
  }

  interruption is not :stop
}

fn Worker.explain(self, reason: Str) -> Text {
  trial = @trial else return "Starting afresh, since {reason}."
  "The trial of {trial.name} is over: {reason}."
}

fn Worker.record(self, lines: [Text]) { @config.folder.record(lines) }

// Logs the lines and speaks them. Any details are only logged.
fn Worker.tell(self, lines: [Text], details: [Text] = []) {
  @record(lines + details)
  @announce(lines)
}

fn Worker.announce(self, lines: [Text]) {
  if lines.is_empty() { return }
  @config.service.announce(lines.join(" ")) catch e { @record(["That couldn't be spoken: {e}."]) }
}
