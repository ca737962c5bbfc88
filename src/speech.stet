// Talks to the speech service, Speech Dispatcher.
import error
import exec { any_argument }
import net
import streams
import system
import tasks

pub data Service { socket: Path }

// The service exits when it has no clients, and a client is expected to start it again. A reader
// can't tell when that's needed, since it only sees the relay.
pub fn Service.connect(self) -> net.Conn {
  net.connect_at(@socket) catch _ {
    @spawn()
    net.connect_at(@socket)
  }
}

fn Service.spawn(self) {
  options = exec.Start { output: :discard, error: :discard, group: :new_session }
  command: Command = "speech-dispatcher --spawn --communication-method unix_socket --socket-path {any_argument(@socket)}"

  // It refuses if another client has just started it, so only the next connection tells.
  _ = exec.run(command, options, timeout: 5s) catch _ { return }
}

// Speaks one line directly, so that the tester hears it even while there's no working reader.
pub fn Service.announce(self, sentence: Str) {
  // A line break or a leading dot would mean something to the protocol.
  text = sentence.replace("\r", " ").replace("\n", " ")
  escaped = if text.starts_with(".") { ".{text}" } else { text }
  requests: [Str] = [
    "SET self CLIENT_NAME user:safety-net:main",
    "SET self PRIORITY important",
    "SPEAK",
    "{escaped}\r\n.",
  ]

  tasks.limit_waits(3s, () => {
    connection = @connect()
    var lines = streams.LineReader.new(system.no_limit)
    for request in requests {
      connection.add("{request}\r\n")
      await_success(connection, edit lines)
    }
  })
}

fn await_success(connection: net.Conn, edit lines: streams.LineReader) {
  while connection.next_line(edit lines) {
    line = lines.line()
    if line.get(3) != ' ' { continue }
    if line.starts_with("2") { return }
    fail error.other("the speech service answered {line.utf8_lossy()}")
  }

  fail error.other("the speech service hung up")
}
