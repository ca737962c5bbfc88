const receiving = "230 OK RECEIVING DATA\r\n"

fn queued(id: Int) -> Text { "225-{id}\r\n225 OK MESSAGE QUEUED\r\n" }

test "a text counts once the service has queued it, without its markup" {
  var transcript = Transcript.new()
  transcript.from_reader("SET self SSML_MODE on\r\nspeak\r\n")
  expect transcript.from_service("219 OK SSML MODE SET\r\n{receiving}").is_empty()
  transcript.from_reader("<speak><mark name=\"0:3\"/>Red, <mark name=\"5:8\"/>FOX</speak>\r\n.\r\n")
  expect transcript.from_service(queued(21)) == [Accepted { id: "21", letters: "redfox" }]
}

test "a reader that's refused SPEAK goes on with commands" {
  var transcript = Transcript.new()
  transcript.from_reader("SPEAK\r\n")
  _ = transcript.from_service("300 ERR INTERNAL\r\n")
  transcript.from_reader("CHAR a\r\n")
  expect transcript.from_service(queued(1)) == [Accepted { id: "1", letters: "" }]
}

test "an answer to nothing isn't speech" {
  expect Transcript.new().from_service(queued(1)).is_empty()
}

test "only the start of a very long text is kept" {
  var transcript = Transcript.new()
  transcript.from_reader("SPEAK\r\n{"a".repeat(5000)}\r\n.\r\n")
  expect transcript.from_service(receiving + queued(1))[0].letters.size == 4096
}

test "a message or a key is reported as speech before it's answered, and no other command is" {
  (sent, is_speech) = each(
    ("SET self RATE 60\r\nSOUND_ICON bell\r\nSPEAKER\r\n", false),
    ("CHAR é\r\n", true),
    ("SET self RATE 60\r\nkey shift_a\r\n", true),
    ("KEY {"a".repeat(50)}\r\n", true),
    ("SPEAK\r\n", true),
  )

  var transcript = Transcript.new(), reports = List<Bool>()
  for chunk in sent.bytes.chunks(each(1, 7, 100)) { reports.push(transcript.from_reader(chunk)) }

  expect reports.has(true) == is_speech
}

test "every part of a message is reported, since a program may start halfway through" {
  var transcript = Transcript.new()
  transcript.from_reader("SPEAK\r\n")
  for byte in "PIN:\n47\r\n<b>{"a".repeat(5000)}\r\n.\r\n".bytes {
    expect transcript.from_reader([byte])
  }

  expect not transcript.from_reader("CANCEL self\r\n")
}

// What the reader sends, what the service answers, and the letters that should count as spoken.
table Exchange | sent: Str                                  | answer: Str                            | spoken: Text? {
  text         | "SPEAK\r\nred fox\r\n.\r\n"                | "230 OK\r\n225-1\r\n225 OK\r\n"        | "redfox"
  dots         | "SPEAK\r\na\r\n..\r\nSPEAK\n.\nb\r\n.\r\n" | "230 OK\r\n225-1\r\n225 OK\r\n"        | "aspeakb"
  refused      | "SPEAK\r\nlost\r\n.\r\n"                   | "230 OK\r\n300 ERR\r\n"                | none
  event        | "SPEAK\r\nhi\r\n.\r\n"                     | "230 OK\r\n701-4\r\n701 BEGIN\r\n225-1\r\n225 OK\r\n" | "hi"
  key          | "KEY enter\r\n"                            | "225-1\r\n225 OK\r\n"                  | ""
  listing      | "LIST VOICES\r\n"                          | "249-MALE1\r\n249-MALE2\r\n249 OK\r\n" | none
  name         | "SET self CLIENT_NAME red:fox:with-a-very-long-name\r\n" | "208 OK\r\n"             | none
}

type ChunkSize = Int where 1 <= it <= 50

test "the same texts count, however the bytes are cut up" (
  exchanges: List<Exchange>,
  size: ChunkSize,
) {
  var transcript = Transcript.new(), spoken = List<Text>()
  for chunk in exchanges.map(each => each.sent).join("").bytes.chunks(size) {
    transcript.from_reader(chunk)
  }

  for chunk in exchanges.map(each => each.answer).join("").bytes.chunks(size) {
    spoken += transcript.from_service(chunk).map(accepted => accepted.letters)
  }

  expect spoken == exchanges.filter_map(each => each.spoken)
}

test "any bytes at all can be followed" (sent: List<u8>, answer: List<u8>) {
  var transcript = Transcript.new()
  transcript.from_reader(sent)
  expect transcript.from_service(answer).size <= sent.count(byte => byte == '\n')
}
