// Passes the reader's speech on to the service unchanged, and listens for the test phrase in it.
// Speaking the phrase ourselves would only show that the service works, and not the reader.
import net
import tasks
import ./capture { Capture }
import ./listener
import ./speech { Service }
import ./ssip { Accepted, Transcript }

// What has been heard on all the connections. It keeps nothing of what was said.
pub type Hearing {
  awaited_letters: Text? = none,
  // The service's id for the message that had the awaited letters.
  evidence: Text? = none,
  last_speech: MonotonicTime = MonotonicTime.distant_past(),
  found: tasks.Notify,
}

pub shared port Ear = Hearing { listen_for, hear, phrase_id, spoke_at, notify }

pub fn Hearing.new() -> Hearing { Hearing { found: tasks.Notify.new() } }

// `words` are in lower case.
fn Hearing.listen_for(edit self, words: [Text]) {
  claim @evidence is none and @awaited_letters == words.join("")

  @awaited_letters = words.join("")
  @evidence = none
}

fn Hearing.hear(edit self, message: Accepted, now: MonotonicTime) {
  // The phrase always passes, and no other speech does. Only the message's id is kept.
  claim @awaited_letters == old @awaited_letters
  claim if @awaited_letters is some(awaited) and message.letters.contains(awaited) {
    @evidence == message.id
  } else {
    @evidence == old @evidence
  }

  @last_speech = now
  if @awaited_letters is some(awaited) and message.letters.contains(awaited) {
    @evidence = message.id
    @found.wake_all()
  }
}

fn Hearing.phrase_id(self) -> Text? {
  claim result == @evidence

  @evidence
}

fn Hearing.spoke_at(self) -> MonotonicTime { @last_speech }
fn Hearing.notify(self) -> tasks.Notify { @found }

// Waits until the phrase has been heard, or the task is canceled.
pub fn wait_for_phrase() {
  _ = Ear.notify().wait_until(() => Ear.phrase_id() is not none)
}

shared port Conversation = Transcript { from_reader, from_service }

// Relays each of `listener.Clients` in a task of its own, until it's canceled.
pub fn serve(service: Service) {
  // What the reader says is never saved or printed from here.
  claim never uses files except [Service.connect]
  claim never uses Log
  claim never uses Stdout

  tasks.workers(
    () => listener.next_client(),
    reader => {
      // The reader sees its connection close, just as if it had lost the service itself.
      relay(reader, service) catch _ { return }
    },
  )
}

fn relay(reader: net.Conn, service: Service) {
  upstream = service.connect()
  with Conversation = Transcript.new() {
    tasks.cancel_when(
      () => pass_answers(upstream, reader),
      () => {
        pass_requests(reader, upstream) catch _ { return }
      },
    )
  }
}

const last_answers_time = 30s

fn pass_requests(reader: net.Conn, upstream: net.Conn) {
  while reader.next() is some(bytes) {
    // This doesn't wait for the service's answer, since the reader may crash before that.
    for text in Conversation.from_reader(bytes) { Capture.note_speech(text) }

    upstream.add(bytes)
  }

  // The reader may still be listening. The service hangs up once it has answered, unless it's hung.
  Net.shutdown(upstream)
  _ = tasks.sleep(last_answers_time)
}

fn pass_answers(upstream: net.Conn, reader: net.Conn) {
  claim before Ear.hear(message, _) {
    last Conversation.from_service returned accepted and accepted.has(message)
  }

  while upstream.next() is some(bytes) {
    for message in Conversation.from_service(bytes) { Ear.hear(message, Clock.monotonic()) }

    reader.add(bytes)
  }
}
