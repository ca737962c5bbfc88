// Reads what the profile's programs write to standard error, and keeps the last lines of each.
import net
import tasks
import ./spoken { Spoken }
import ./tail { Tail }

// Speech is relayed between two reads, so each is small.
const read_size = 8192

// By default, Linux lets a program enlarge a pipe to this size at most.
const max_pipe_size = 1 << 20

type Stream {
  // This is none once the program has closed its end.
  pipe: net.ConnId?,
  tail: Tail,
  // What the reader has said during this run. A helper, such as braille's, may print that too.
  spoken: Spoken = Spoken.new(),
}

pub type Streams { by_id: Map<Int, Stream> = Map(), next_id: Int = 0, test_phrase: Text = "" }

pub shared port Capture = Streams {
  add,
  remove,
  last_lines,
  open_pipes,
  read_each,
  note_test_phrase,
  note_speech,
}

const pipe_added: tasks.Notify = tasks.Notify.new()

pub fn Streams.new() -> Streams { Streams {} }

// Runs until it's canceled. It needs a task of its own, since a program stops when its pipe is
// full, and the worker may be waiting for anything, even for that program to end.
pub fn serve() {
  while tasks.sleep(0s) is :woke {
    _ = tasks.cancel_on_wake(pipe_added, () => Net.wait_for_any(Capture.open_pipes(), []))
    Capture.read_each()
  }
}

// Returns the stream's id.
fn Streams.add(edit self, pipe: net.ConnId?, take tail: Tail) -> Int {
  @next_id += 1
  @by_id[@next_id] = Stream { pipe, tail }
  pipe_added.wake_all()
  @next_id
}

fn Streams.remove(edit self, id: Int) { _ = @by_id.swap_remove(id) }

// This is for a program that has ended, so all that it wrote is in the pipe by now. It doesn't wait
// for the pipe to close, since a process from elsewhere may have it open, and even go on writing.
fn Streams.last_lines(edit self, id: Int) -> List<Text> {
  edit stream = @by_id.get(id) else panic("a stream stays until its program is forgotten")
  var left = max_pipe_size
  while left > 0 {
    count = stream.read()
    if count == 0 { break }
    left -= count
  }

  stream.tail.list().map(line => stream.spoken.hide_in(line))
}

// That phrase needn't be hidden, since the log has it anyway.
fn Streams.note_test_phrase(edit self, phrase: Str) { @test_phrase = phrase }

fn Streams.note_speech(edit self, speech: Str) {
  if spoken.has_same_letters(speech, @test_phrase) { return }
  for _, edit stream in @by_id { stream.spoken.add(speech) }
}

fn Streams.open_pipes(self) -> List<net.ConnId> { @by_id.filter_map((_, stream) => stream.pipe) }

fn Streams.read_each(edit self) {
  for _, edit stream in @by_id { _ = stream.read() }
}

// Returns how many bytes it has read, without waiting for any.
fn Stream.read(edit self) -> Int {
  pipe = @pipe else return 0
  var bytes = List<u8>()
  if Net.read_some(pipe, edit bytes, read_size) is :closed | :broken { @pipe = none }
  @tail.add(bytes)
  bytes.size
}
