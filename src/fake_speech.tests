// A speech service for the scenario tests, and a client that speaks as a reader does.
import net
import streams
import system
import tasks

pub type Mood = working | refusing | hung

pub type Voice { mood: Mood = :working, heard: List<Text> = [] }

pub shared port Loudspeaker = Voice { set_mood, current_mood, speak, all_spoken }

pub fn Voice.new() -> Voice { Voice {} }
fn Voice.set_mood(edit self, mood: Mood) { @mood = mood }
fn Voice.current_mood(self) -> Mood { @mood }
fn Voice.all_spoken(self) -> List<Text> { @heard }

fn Voice.speak(edit self, text: Text) -> Int {
  @heard.push(text)
  @heard.size
}

pub fn was_spoken(text: Str) -> Bool { Loudspeaker.all_spoken().any(each => each.contains(text)) }

pub fn serve() -> u8 {
  listener = net.listen_at("speechd.sock") catch _ { return 1 }
  tasks.workers(() => listener.next_client(), client => answer(client) catch _ { return })
  0
}

fn answer(client: net.Conn) {
  var lines = streams.LineReader.new(system.no_limit)
  while client.next_line(edit lines) {
    if Loudspeaker.current_mood() is :hung { continue }
    if lines.line() != "SPEAK" {
      client.add("200 OK\r\n")
      continue
    }

    client.add("230 OK RECEIVING DATA\r\n")
    var text = ""
    while client.next_line(edit lines) and lines.line() != "." { text += lines.line().utf8_lossy() }

    if Loudspeaker.current_mood() is :refusing {
      client.add("300 ERR INTERNAL\r\n")
    } else {
      client.add("225-{Loudspeaker.speak(text)}\r\n225 OK MESSAGE QUEUED\r\n")
    }
  }
}

// Returns the last line of the service's answer.
pub fn say(socket: Path, text: Str) -> Text {
  connection = net.connect_at(socket)
  var lines = streams.LineReader.new(system.no_limit)
  connection.add("SPEAK\r\n")
  _ = connection.next_line(edit lines)
  connection.add("<speak>{text}</speak>\r\n.\r\n")
  while connection.next_line(edit lines) and lines.line().get(3) != ' ' {}

  lines.line().utf8_lossy()
}
