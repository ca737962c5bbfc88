// Reads what the profile's programs write to standard error, and keeps the last lines of each.
import net
import tasks
import ./spoken { Spoken }
import ./tail { Tail }

// Speech is relayed between two reads, so each is small.
const read_size = 8192

// By default, Linux lets a program enlarge a pipe to this size at most.
const max_pipe_size = 1 << 20

type Stream {
  // This is none once there's nothing more to read.
  pipe: net.ConnId?,
  has_program_ended: Bool = false,
  tail: Tail,
  // What the reader has said during this run. A helper, such as braille's, may print that too.
  spoken: Spoken = Spoken.new(),
}

pub type Streams { by_id: Map<Int, Stream> = Map(), next_id: Int = 0, test_phrase: Text = "" }

pub shared port Capture = Streams {
  add,
  remove,
  open_pipes,
  note_printed,
  note_end,
  empty_ended_pipes,
  lines,
  note_test_phrase,
  note_speech,
}

const streams_changed: tasks.Notify = tasks.Notify.new()
const pipe_emptied: tasks.Notify = tasks.Notify.new()

pub fn Streams.new() -> Streams { Streams {} }

// Runs until it's canceled. It needs a task of its own, since a program stops when its pipe is
// full, and the worker may be waiting for anything, even for that program to end.
pub fn serve() {
  while not tasks.is_canceled() {
    // This only works while no task is waiting to read.
    Capture.empty_ended_pipes()

    pipes = Capture.open_pipes().entry_list()
    tasks.cancel_on_wake(streams_changed, () => {
      tasks.each_index(pipes.size, at => follow(pipes[at].key, pipes[at].value))
      _ = tasks.sleep(forever)
    })
  }
}

fn follow(id: Int, pipe: net.ConnId) {
  var bytes = List<u8>()
  while Net.read(pipe, edit bytes, read_size) is :ok(_) {
    Capture.note_printed(id, bytes)
    bytes.clear()
    if tasks.sleep(0s) is not :woke { return }
  }
}

// This is for a program that has ended. It only waits for `serve` to have its turn.
pub fn last_lines(id: Int) -> List<Text> {
  Capture.note_end(id)
  _ = pipe_emptied.wait_until(() => not Capture.open_pipes().has(id))
  Capture.lines(id)
}

// Returns the stream's id.
fn Streams.add(edit self, pipe: net.ConnId?, take tail: Tail) -> Int {
  @next_id += 1
  @by_id[@next_id] = Stream { pipe, tail }
  streams_changed.wake_all()
  @next_id
}

fn Streams.remove(edit self, id: Int) { _ = @by_id.swap_remove(id) }

fn Streams.stream(self, id: Int) -> edit Stream {
  @by_id.get(id) else panic("a stream stays until its program is forgotten")
}

fn Streams.open_pipes(self) -> Map<Int, net.ConnId> {
  Map.of_pairs(@by_id.filter_map((id, stream) => some((id, try stream.pipe))))
}

// The program may have been stopped and forgotten during the read.
fn Streams.note_printed(edit self, id: Int, bytes: [u8]) {
  if edit @by_id.get(id) is some(stream) { stream.tail.add(bytes) }
}

fn Streams.note_end(edit self, id: Int) {
  @stream(id).has_program_ended = true
  streams_changed.wake_all()
}

// All that such a program wrote is in its pipe by now. This doesn't wait for the pipe to close,
// since a process from elsewhere may have it open, and even go on writing.
fn Streams.empty_ended_pipes(edit self) {
  for _, edit stream in @by_id {
    if not stream.has_program_ended { continue }
    pipe = stream.pipe.take() else continue
    var bytes = List<u8>()
    while Net.read_some(pipe, edit bytes, max_pipe_size - bytes.size) is :ok(count) and count > 0 {}

    stream.tail.add(bytes)
    pipe_emptied.wake_all()
  }
}

fn Streams.lines(self, id: Int) -> List<Text> {
  stream = @stream(id)
  stream.tail.list().map(line => stream.spoken.hide_in(line))
}

// That phrase needn't be hidden, since the log has it anyway.
fn Streams.note_test_phrase(edit self, phrase: Str) { @test_phrase = phrase }

fn Streams.note_speech(edit self, speech: Str) {
  if spoken.has_same_letters(speech, @test_phrase) { return }
  for _, edit stream in @by_id { stream.spoken.add(speech) }
}
