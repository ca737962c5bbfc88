// Follows a conversation in SSIP, Speech Dispatcher's protocol, to learn what the service accepted.
//
// Lines end with CR LF. After SPEAK the reader sends lines of text, and then a line with one dot.
// The service answers each command and each text in order. The last line of an answer has a space
// after its code, and the others have a dash. Codes from 700 up are events, which answer nothing.

// A message that the service queued to be spoken. Readers put markup between words and change their
// case, so only the letters are kept, in lower case. They're empty for a key or a sound.
pub data Accepted { id: Text, letters: Text }

type Unanswered = speak | text(letters: Text) | other

// A test phrase is short, so a reader that babbles without end needn't cost any more memory.
const max_letters = 4096

// This is enough of a line to tell its command, or its code and message id.
const max_line_start = 32

type Line { start: List<u8> = [], is_after_cr: Bool = false }

// Returns the start of the line if this byte ends it.
fn Line.push(edit self, byte: u8) -> List<u8>? {
  is_end = @is_after_cr and byte == '\n'
  @is_after_cr = byte == '\r'
  if is_end {
    start = replace(edit @start, [])
    return copy (start.strip_suffix("\r") else start)
  }

  if @start.size < max_line_start { @start.push(byte) }
  none
}

type Utterance { letters: Text = "", is_in_tag: Bool = false }

fn Utterance.push(edit self, byte: u8) {
  if byte is '<' | '>' {
    @is_in_tag = byte == '<'
  } else if byte.is_letter() and not @is_in_tag and @letters.size < max_letters {
    @letters.push(byte.lower_ascii())
  }
}

pub type Transcript {
  reader_line: Line = Line {},
  service_line: Line = Line {},
  // The text that the reader is in the middle of sending.
  utterance: Utterance? = none,
  unanswered: Deque<Unanswered> = Deque(),
  message_id: Text = "",
}

pub fn Transcript.new() -> Transcript { Transcript {} }

// Call this before the bytes are passed on, so that their answer can't come first. Returns whether
// they ask for a message or a key to be spoken, or have any of a message's text.
pub fn Transcript.from_reader(edit self, bytes: [u8]) -> ignorable Bool {
  var has_speech = false
  for byte in bytes {
    if edit @utterance is some(utterance) {
      utterance.push(byte)
      has_speech = true
    }

    line = @reader_line.push(byte) else continue
    if asks_to_speak(line) { has_speech = true }
    if @utterance is some(utterance) {
      if line != "." { continue }
      @unanswered.push_back(:text(utterance.letters))
      @utterance = none
    } else if line.trim().equals_no_case_ascii("speak") {
      @unanswered.push_back(:speak)
      @utterance = Utterance {}
    } else {
      @unanswered.push_back(:other)
    }
  }

  has_speech
}

fn asks_to_speak(line: [u8]) -> Bool {
  command = line.trim().cut(' ').0
  ["speak", "char", "key"].any(each => command.equals_no_case_ascii(each))
}

// This keeps requests from piling up once the service has gone.
pub fn Transcript.forget_unanswered(edit self) { @unanswered.clear() }

pub fn Transcript.from_service(edit self, bytes: [u8]) -> List<Accepted> {
  var accepted = List<Accepted>()
  for byte in bytes {
    line = @service_line.push(byte) else continue
    if line.strip_prefix("225-") is some(id) { @message_id = id.utf8_lossy() }
    if line.starts_with("7") or line.get(3) != ' ' { continue }

    answered = @unanswered.pop_front() else continue
    id = replace(edit @message_id, "")
    is_queued = line.starts_with("225")
    match answered {
      :speak => if not line.starts_with("230") { @utterance = none }
      :text(letters) => if is_queued { accepted.push(Accepted { id, letters }) }
      :other => if is_queued { accepted.push(Accepted { id, letters: "" }) }
    }
  }

  accepted
}
