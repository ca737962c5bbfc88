// Passes the reader's speech on to the service unchanged, and listens for the test phrase in it.
// Speaking the phrase ourselves would only show that the service works, and not the reader.
import net
import tasks
import ./backlog { Backlog }
import ./listener
import ./privacy { Privacy }
import ./speech { Service }
import ./ssip { Accepted, Transcript }

// What has been heard on all the connections. It keeps nothing of what was said.
pub type Hearing {
  awaited_letters: Text? = none,
  // The service's id for the message that had the awaited letters.
  evidence: Text? = none,
  last_speech: MonotonicTime = MonotonicTime.distant_past(),
  found: tasks.Notify,
}

pub shared port Ear = Hearing { listen_for, hear, phrase_id, spoke_at, notify }

pub fn Hearing.new() -> Hearing { Hearing { found: tasks.Notify.new() } }

// `words` are in lower case.
fn Hearing.listen_for(edit self, words: [Text]) {
  claim @evidence is none and @awaited_letters == words.join("")

  @awaited_letters = words.join("")
  @evidence = none
}

fn Hearing.hear(edit self, message: Accepted, now: MonotonicTime) {
  // The phrase always passes, and no other speech does. Only the message's id is kept.
  claim @awaited_letters == old @awaited_letters
  claim if @awaited_letters is some(awaited) and message.letters.contains(awaited) {
    @evidence == message.id
  } else {
    @evidence == old @evidence
  }

  @last_speech = now
  if @awaited_letters is some(awaited) and message.letters.contains(awaited) {
    @evidence = message.id
    @found.wake_all()
  }
}

fn Hearing.phrase_id(self) -> Text? {
  claim result == @evidence

  @evidence
}

fn Hearing.spoke_at(self) -> MonotonicTime { @last_speech }
fn Hearing.notify(self) -> tasks.Notify { @found }

// Waits until the phrase has been heard, or the task is canceled.
pub fn wait_for_phrase() {
  _ = Ear.notify().wait_until(() => Ear.phrase_id() is not none)
}

shared port Conversation = Transcript { from_reader, from_service, forget_unanswered }

// Relays each of `listener.Clients` in a task of its own, until it's canceled.
pub fn serve(service: Service) {
  // What the reader says is never saved or printed from here.
  claim never uses files except [Service.connect]
  claim never uses Log
  claim never uses Stdout

  tasks.workers(() => listener.next_client(), reader => serve_reader(reader, service))
}

fn serve_reader(reader: net.Conn, service: Service) {
  Backlog.add_reader(reader.id())
  with Conversation = Transcript.new() {
    relay(reader, service) catch _ {}

    // The reader sees its connection end, just as if it had lost the service itself. It may only
    // notice when it next tries to speak, and then print what it couldn't say.
    Net.shutdown(reader)
    while (next_requests(reader) catch _ { none }) is some(sent) and not sent.has_speech {
      Conversation.forget_unanswered()
    }
  }

  // The connection is about to close, and may not have been read to its end.
  Backlog.remove_reader(reader.id())
}

data Requests { bytes: List<u8>, has_speech: Bool }

fn next_requests(reader: net.Conn) -> Requests? {
  // Speech counts as soon as it's read, since the reader may crash before the service answers.
  claim after Conversation.from_reader(_) returned true { Privacy.note_speech called }

  bytes = reader.next() else {
    // The end would look like unread input for as long as the service's answers are awaited.
    Backlog.remove_reader(reader.id())
    return none
  }

  has_speech = Conversation.from_reader(bytes)
  if has_speech { Privacy.note_speech() }
  Backlog.note_read()
  Requests { bytes, has_speech }
}

fn relay(reader: net.Conn, service: Service) {
  // These are read first, since the service may take seconds to start.
  first = next_requests(reader) else return
  upstream = service.connect()
  tasks.cancel_when(
    () => pass_answers(upstream, reader),
    () => {
      pass_requests(first, reader, upstream) catch _ { return }
    },
  )
}

const last_answers_time = 30s

fn pass_requests(first: Requests, reader: net.Conn, upstream: net.Conn) {
  upstream.add(first.bytes)
  while next_requests(reader) is some(sent) { upstream.add(sent.bytes) }

  // The reader may still be listening. The service hangs up once it has answered, unless it's hung.
  Net.shutdown(upstream)
  _ = tasks.sleep(last_answers_time)
}

fn pass_answers(upstream: net.Conn, reader: net.Conn) {
  claim before Ear.hear(message, _) {
    last Conversation.from_service returned accepted and accepted.has(message)
  }

  while upstream.next() is some(bytes) {
    for message in Conversation.from_service(bytes) { Ear.hear(message, Clock.monotonic()) }

    reader.add(bytes)
  }
}
