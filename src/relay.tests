import exec { Script }
import server/scenarios { CommandResult, run_command, start_command }
import ./backlog { Connections }
import ./fake_speech { Loudspeaker, Voice, say, was_spoken }
import ./privacy { Runs }
import ./relay_helpers { beside_relay, relay_folder, service }

with scenarios,
  Loudspeaker = Voice.new(),
  Backlog = Connections.new(relay_folder()),
  Privacy = Runs.new()

// Runs the steps as a program on a machine that has a speech service.
fn on_machine(steps: concurrent fn() -> u8) {
  scenarios.run(steps, autostart: false, other_programs: _ => fake_speech.serve(), () => {
    Exec.register("speech-dispatcher", Script {})
    _ = start_command("", program: "speechd")
    expect run_command("") == CommandResult {}
  })
}

test "only the awaited phrase counts, when several clients speak at once" with Ear = Hearing.new() {
  on_machine(() => beside_relay(() => {
    Ear.listen_for(["red", "fox"])
    answers = tasks.map_index(3, index => say("speech.sock", "red herring {index}"))
    expect answers.all(answer => answer == "225 OK MESSAGE QUEUED") and was_spoken("herring 2")
    expect Ear.phrase_id() is none

    _ = say("speech.sock", "Notification: Red, fox.")
    expect Ear.phrase_id() == "4"
  }))
}

test "a phrase that's refused, or that the reader didn't send, doesn't count"
    with Ear = Hearing.new() {
  on_machine(() => beside_relay(() => {
    Ear.listen_for(["red", "fox"])
    service().announce("red fox")
    expect was_spoken("red fox")

    Loudspeaker.set_mood(:refusing)
    expect say("speech.sock", "red fox") == "300 ERR INTERNAL"
    expect Ear.phrase_id() is none
  }))
}

// Sends all the requests, says that there are no more, and returns all that comes back.
fn send_all(socket: Path, requests: Str) -> Text {
  connection = net.connect_at(socket)
  connection.add(requests)
  Net.shutdown(connection)
  var answers = List<u8>()
  while connection.next() is some(bytes) { answers.extend(bytes) }

  answers.utf8_lossy()
}

test "a reader that has finished sending is still heard and answered" with Ear = Hearing.new() {
  on_machine(() => beside_relay(() => {
    Ear.listen_for(["red", "fox"])
    expect send_all("speech.sock", "SPEAK\r\nred fox\r\n.\r\n").ends_with("MESSAGE QUEUED\r\n")
    expect Ear.phrase_id() == "1"
  }))
}

table Request | text: Str {
  setting     | "SET self RATE 50\r\n"
  message     | "SPEAK\r\nred fox\r\n.\r\n"
  unfinished  | "SPEAK\r\nblue"
}

// Returns the answers without their message ids, and what was spoken meanwhile.
fn converse(socket: Path, requests: [Request]) -> (List<Text>, List<Text>) {
  before = Loudspeaker.all_spoken().size
  answers = send_all(socket, requests.map(request => request.text).join(""))
  lines = answers.lines().filter(line => not line.starts_with("225-")).map(line => copy line)
  (lines, copy Loudspeaker.all_spoken()[before..])
}

test "a reader gets the same from the relay as from the service itself" (requests: List<Request>)
    with Ear = Hearing.new() {
  on_machine(() => beside_relay(() => {
    expect converse("speech.sock", requests) == converse("speechd.sock", requests)
  }))
}

test "an announcement stays one message, and doesn't wait for a hung service"
    with Ear = Hearing.new() {
  on_machine(() => beside_relay(() => {
    service().announce("one\r\n.\r\nQUIT")
    expect Loudspeaker.all_spoken() == ["one  .  QUIT"]
    service().announce(".")
    expect Loudspeaker.all_spoken().last() == ".."

    Loudspeaker.set_mood(each(:hung, :refusing))
    expect service().announce("two") fails _
  }))
}

test "a service that has exited is started again" with Ear = Hearing.new() {
  on_machine(() => beside_relay(() => {
    expect Service { socket: "gone.sock" }.connect() fails _
    expect Exec.calls.last() is some(words) and words.has("--spawn") and words.has("gone.sock")
  }))
}
