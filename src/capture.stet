// Reads what the profile's programs write to standard error, and keeps the last lines of each.
import net
import tasks
import unix
import ./run_id { RunId }
import ./tail { Tail }

// Speech is relayed between two reads, so each is small.
const read_size = 8192

// By default, Linux lets a program enlarge a pipe to this size at most.
const max_pipe_size = 1 << 20

type Stream {
  // This is none if no lines are kept, and once there's nothing more to read.
  pipe: net.ConnId?,
  // This is 0 if the program had gone before it could be asked.
  pid: Int,
  tail: Tail,
  has_program_ended: Bool = false,
}

pub type Streams { by_run: Map<RunId, Stream> = Map() }

pub shared port Capture = Streams {
  add,
  remove,
  open_pipes,
  note_printed,
  has_program_gone,
  note_end,
  empty_ended_pipes,
}

const streams_changed: tasks.Notify = tasks.Notify.new()
const pipe_emptied: tasks.Notify = tasks.Notify.new()

pub fn Streams.new() -> Streams { Streams {} }

// Runs until it's canceled. It needs a task of its own, since a program stops when its pipe is
// full, and the worker may be waiting for anything, even for that program to end.
//
// It calls `on_end` when a pipe closes and its program has gone, which may be long before the
// worker notices.
pub fn serve(on_end: concurrent fn(RunId)) {
  while not tasks.is_canceled() {
    // This only works while no task is waiting to read.
    Capture.empty_ended_pipes()

    pipes = Capture.open_pipes().entry_list()
    tasks.cancel_on_wake(streams_changed, () => {
      tasks.each_index(pipes.size, at => follow(pipes[at].key, pipes[at].value, on_end))
      _ = tasks.sleep(forever)
    })
  }
}

fn follow(run: RunId, pipe: net.ConnId, on_end: fn(RunId)) {
  var bytes = List<u8>()
  while Net.read(pipe, edit bytes, read_size) is :ok(_) {
    Capture.note_printed(run, bytes)
    bytes.clear()
    if tasks.sleep(0s) is not :woke { return }
  }

  // A pipe closes just before its program ends.
  if tasks.sleep(10ms) is not :woke or not Capture.has_program_gone(run) { return }
  on_end(run)
  if not tasks.is_canceled() { Capture.note_end(run) }
}

// Reads the rest of what a program that has ended wrote, and forgets its run. It only waits for
// `serve` to have its turn.
pub fn finish(run: RunId) -> Tail {
  Capture.note_end(run)
  _ = pipe_emptied.wait_until(() => not Capture.open_pipes().has(run))
  Capture.remove(run) else panic("a stream stays until its program is forgotten")
}

fn Streams.add(edit self, run: RunId, pipe: net.ConnId?, pid: Int, take tail: Tail) {
  @by_run[run] = Stream { pipe, pid, tail }
  streams_changed.wake_all()
}

fn Streams.remove(edit self, run: RunId) -> Tail? {
  stream = try @by_run.swap_remove(run)
  take stream.tail
}

fn Streams.open_pipes(self) -> Map<RunId, net.ConnId> {
  Map.of_pairs(@by_run.filter_map((run, stream) => some((run, try stream.pipe))))
}

// The program may have been stopped and forgotten during the read.
fn Streams.note_printed(edit self, run: RunId, bytes: [u8]) {
  if edit @by_run.get(run) is some(stream) { stream.tail.add(bytes) }
}

fn Streams.has_program_gone(self, run: RunId) -> Bool {
  @by_run.get(run) is some(stream) and stream.pid > 0 and not Process.is_alive(stream.pid)
}

fn Streams.note_end(edit self, run: RunId) {
  edit stream = @by_run.get(run) else return
  if stream.has_program_ended { return }
  stream.has_program_ended = true
  streams_changed.wake_all()
}

// All that such a program wrote is in its pipe by now. This doesn't wait for the pipe to close,
// since a process from elsewhere may have it open, and even go on writing.
fn Streams.empty_ended_pipes(edit self) {
  for _, edit stream in @by_run {
    if not stream.has_program_ended { continue }
    pipe = stream.pipe.take() else continue
    var bytes = List<u8>()
    while Net.read_some(pipe, edit bytes, max_pipe_size - bytes.size) is :ok(count) and count > 0 {}

    stream.tail.add(bytes)
    pipe_emptied.wake_all()
  }
}
