// Reads what the profile's programs write to standard error, and keeps the last lines of each.
import net
import tasks
import unix
import ./folder { Folder }
import ./tail { Tail }

// Speech is relayed between two reads, so each is small.
const read_size = 8192

// By default, Linux lets a program enlarge a pipe to this size at most.
const max_pipe_size = 1 << 20

// The relay only needs a moment to read what a reader has sent, unless the speech service is hung.
const catch_up_time = 500ms

type Stream {
  // This is none until the program has started, and once there's nothing more to read.
  pipe: net.ConnId? = none,
  pid: Int = 0,
  has_program_ended: Bool = false,
  tail: Tail,
  // A reader has asked for speech during this run. A helper, such as braille's, may print that too.
  may_repeat_speech: Bool = false,
}

pub type Streams {
  logs_private_lines: Bool,
  // The relay's socket is here.
  folder: Folder,
  by_id: Map<Int, Stream> = Map(),
  next_id: Int = 0,
  // The relay's connections that may have more to read.
  readers: List<net.ConnId> = [],
}

pub shared port Capture = Streams {
  add,
  note_start,
  remove,
  open_pipes,
  note_printed,
  note_end,
  empty_ended_pipes,
  lines,
  add_reader,
  remove_reader,
  note_requests,
  has_unread_requests,
  depends_on_speech,
  has_program_gone,
  relay_folder,
}

const streams_changed: tasks.Notify = tasks.Notify.new()
const pipe_emptied: tasks.Notify = tasks.Notify.new()
const requests_read: tasks.Notify = tasks.Notify.new()

pub fn Streams.new(folder: Folder, logs_private_lines: Bool = false) -> Streams {
  Streams { folder, logs_private_lines }
}

// Runs until it's canceled. It needs a task of its own, since a program stops when its pipe is
// full, and the worker may be waiting for anything, even for that program to end.
pub fn serve() {
  while not tasks.is_canceled() {
    // This only works while no task is waiting to read.
    Capture.empty_ended_pipes()

    pipes = Capture.open_pipes().entry_list()
    tasks.cancel_on_wake(streams_changed, () => {
      tasks.each_index(pipes.size, at => follow(pipes[at].key, pipes[at].value))
      _ = tasks.sleep(forever)
    })
  }
}

fn follow(id: Int, pipe: net.ConnId) {
  var bytes = List<u8>()
  while Net.read(pipe, edit bytes, read_size) is :ok(_) {
    Capture.note_printed(id, bytes)
    bytes.clear()
    if tasks.sleep(0s) is not :woke { return }
  }

  // A pipe closes just before its program ends. Later speech isn't part of that run, even if the
  // worker is too busy to notice.
  if tasks.sleep(10ms) is :woke and Capture.has_program_gone(id) { end_run(id) }
}

// This is for a program that has ended, and returns none if its lines have to be left out. It only
// waits for `serve` and the relay to have their turns.
pub fn last_lines(id: Int) -> List<Text>? {
  end_run(id)
  _ = pipe_emptied.wait_until(() => not Capture.open_pipes().has(id))
  Capture.lines(id)
}

fn end_run(id: Int) {
  may_have_missed_speech = Capture.depends_on_speech(id) and not catch_up(id)
  if not tasks.is_canceled() { Capture.note_end(id, may_have_missed_speech) }
}

// A reader may speak and crash before the relay has even accepted its connection. Returns false if
// that could still have happened unnoticed.
fn catch_up(id: Int) -> Bool {
  tasks.limit_waits(catch_up_time, () => {
    // The relay takes its clients in order, so it has all the earlier ones when it ends this one.
    probe = net.connect_at(Capture.relay_folder().relay_socket())
    Net.shutdown(probe)
    _ = probe.next()
    _ = requests_read.wait_until(() => is_settled(id))
    is_settled(id)
  }) catch _ {
    false
  }
}

fn is_settled(id: Int) -> Bool {
  not (Capture.depends_on_speech(id) and Capture.has_unread_requests())
}

// Returns the stream's id. This comes before the start, since a reader may speak at once.
fn Streams.add(edit self, take tail: Tail) -> Int {
  @next_id += 1
  @by_id[@next_id] = Stream { tail }
  @next_id
}

fn Streams.note_start(edit self, id: Int, pipe: net.ConnId?, pid: Int) {
  edit stream = @stream(id)
  stream.pipe = pipe
  stream.pid = pid
  streams_changed.wake_all()
}

fn Streams.remove(edit self, id: Int) { _ = @by_id.swap_remove(id) }

fn Streams.stream(self, id: Int) -> edit Stream {
  @by_id.get(id) else panic("a stream stays until its program is forgotten")
}

fn Streams.open_pipes(self) -> Map<Int, net.ConnId> {
  Map.of_pairs(@by_id.filter_map((id, stream) => some((id, try stream.pipe))))
}

// The program may have been stopped and forgotten during the read.
fn Streams.note_printed(edit self, id: Int, bytes: [u8]) {
  if edit @by_id.get(id) is some(stream) { stream.tail.add(bytes) }
}

fn Streams.has_program_gone(self, id: Int) -> Bool {
  @by_id.get(id) is some(stream) and stream.pid > 0 and not Process.is_alive(stream.pid)
}

fn Streams.note_end(edit self, id: Int, may_have_missed_speech: Bool) {
  edit stream = @by_id.get(id) else return
  if stream.has_program_ended { return }
  stream.has_program_ended = true
  if may_have_missed_speech { stream.may_repeat_speech = true }
  streams_changed.wake_all()
}

// All that such a program wrote is in its pipe by now. This doesn't wait for the pipe to close,
// since a process from elsewhere may have it open, and even go on writing.
fn Streams.empty_ended_pipes(edit self) {
  for _, edit stream in @by_id {
    if not stream.has_program_ended { continue }
    pipe = stream.pipe.take() else continue
    var bytes = List<u8>()
    while Net.read_some(pipe, edit bytes, max_pipe_size - bytes.size) is :ok(count) and count > 0 {}

    stream.tail.add(bytes)
    pipe_emptied.wake_all()
  }
}

fn Streams.lines(self, id: Int) -> List<Text>? {
  // Unless the tester has asked for them, no line comes out of a run that had speech.
  claim if @by_id[id].may_repeat_speech and not @logs_private_lines { (result?.size else 0) == 0 }

  stream = @stream(id)
  lines = stream.tail.list()
  if stream.may_repeat_speech and not @logs_private_lines and not lines.is_empty() { return none }
  lines
}

// Returns whether more speech would change what's logged of this stream.
fn Streams.depends_on_speech(self, id: Int) -> Bool {
  stream = @by_id.get(id) else return false
  not (@logs_private_lines or stream.may_repeat_speech or stream.has_program_ended)
}

fn Streams.relay_folder(self) -> Folder { @folder }

fn Streams.add_reader(edit self, reader: net.ConnId) { @readers.push(reader) }

fn Streams.remove_reader(edit self, reader: net.ConnId) {
  @readers.retain(other => other != reader)
  requests_read.wake_all()
}

fn Streams.has_unread_requests(self) -> Bool {
  @readers.any(reader => Net.peek(reader) is not :quiet)
}

fn Streams.note_requests(edit self, has_speech: Bool) {
  claim if has_speech {
    every _, stream in @by_id { stream.may_repeat_speech or stream.has_program_ended }
  }

  if has_speech {
    for _, edit stream in @by_id {
      if not stream.has_program_ended { stream.may_repeat_speech = true }
    }
  }

  requests_read.wake_all()
}
