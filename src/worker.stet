// The worker. One task owns all of its state and makes every decision, while others relay speech.
part worker_events

import io
import net
import sockets
import tasks
import ./control
import ./desktop { Dconf, Store }
import ./folder { Folder }
import ./programs { Launch, Programs }
import ./relay { Ear, Hearing }
import ./speech { Service }
import ./state { State }

pub data Config { folder: Folder, service: Service, settings_tool: Text, other_readers: List<Text> }

pub data AlreadyRunning {}

type Worker {
  config: Config,
  signals: read sockets.SignalQueue,
  listener: net.Conn,
  programs: Programs,
  state: State,
}

// Runs until SIGTERM or Ctrl-C. It can only fail while it's starting.
pub fn run(config: Config) {
  // Closing the terminal, or Ctrl-Z, would end speech. So those signals are caught and ignored.
  sockets.receive_signals([:term, :int, :hup, :tstp], signals => {
    folder = config.folder
    io.make_private_folders(folder.path)
    _lock = io.lock(folder.worker_lock(), 0s) catch io.Error { reason: :busy, .. } {
      fail AlreadyRunning {}
    }

    relay_listener = net.listen_at(folder.relay_socket())
    var worker = Worker {
      config,
      signals,
      programs: Programs.open(folder.programs_lock(), launch(config)),
      state: state.load(folder.state()),
      listener: net.listen_at(folder.control_socket()),
    }

    with Store = Dconf { tool: config.settings_tool }, Ear = Hearing.new() {
      tasks.cancel_when(() => worker.serve(), () => relay.serve(relay_listener, config.service))
    }
  })
}

// The relay's address is absolute, since a reader may change its working folder.
fn launch(config: Config) -> Launch {
  path = config.folder.path
  match Disk.real_path(path) {
    :ok(absolute) => Launch {
      relay_address: "unix_socket:{absolute}/{folder.relay_socket_name}",
      other_readers: config.other_readers,
    }
    :failed(reason) => fail io.error(path, reason)
  }
}

fn Worker.serve(edit self) {
  @record(["The safety net has started."])
  loop {
    @wait(MonotonicTime.distant_future()) catch _ { break }
  }

  @tell(["The safety net has stopped."])
}

fn Worker.record(self, lines: [Text]) { @config.folder.record(lines) }

// Logs the lines and speaks them.
fn Worker.tell(self, lines: [Text]) {
  @record(lines)
  @config.service.announce(lines.join(" ")) catch e { @record(["That couldn't be spoken: {e}."]) }
}
