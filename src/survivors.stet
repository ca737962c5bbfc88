// Marks the processes that the worker starts, and ends their survivors. A survivor is a process
// that has outlived its program or its worker, as one does if its stet-exec is killed.
//
// A process inherits two marks from its program. There are two because a script may clear its
// variables, or close its files.
import exec
import io
import net
import tasks
import unix
import ./folder { Folder }
import ./processes
import ./run_id { RunId }

// One mark is this variable, which has the absolute path of the state folder.
const folder_variable: Setting = "SAFETY_NET_STARTED_BY"

// The other is descriptor 3, which has the programs' lock open at this position. Anyone may open or
// lock that file, but it's empty, so nobody else has a reason to be there.
// Linux shows a descriptor's inode and not its device, so the position gives that.
fn lock_position(lock: io.Stat) -> Int { 715_827 + lock.device }

type Marks { state_folder: Text, lock: io.Stat? }

// What a marked process came from. All the calls of the settings tool count as one source.
pub type Source = program(RunId) | settings_tool

// This variable has the label of a marked process's source.
const source_variable: Setting = "SAFETY_NET_RUN"

// The label has the worker's process id, since a worker may have inherited an earlier one's label,
// and passed it on to the speech service.
fn Source.label(self) -> Text {
  match self {
    :program(run) => "{Process.pid()}.{run.number}"
    :settings_tool => "{Process.pid()}.settings"
  }
}

// Gives this worker's processes their marks, and finds them again by those.
pub type Tracker {
  marks: Marks,
  // Every program holds a copy of this lock until it and all that it started have ended.
  lock: net.Conn,
}

// Ends the last worker's survivors, and waits for its programs, which take a moment to die if it
// was killed. `state_folder` is the folder's absolute path. Only call this with the worker's lock.
pub fn take_over(folder: Folder, state_folder: Str) -> Tracker {
  var marks = Marks { state_folder, lock: io.stat(folder.programs_lock()) }
  count = end_earlier_survivors(marks)
  if count > 0 {
    folder.record(["The last worker had left {count.with_noun("process", "processes")} running."])
  }

  file = io.open_to_write(folder.programs_lock())
  file.lock(wait: 30s)
  stat = file.stat()
  marks.lock = stat  // The file may only just have been made.
  match Exec.from_file(file.handle, lock_position(stat)) {
    :ok(lock) => Tracker { marks, lock }
    :failed(reason) => fail file.error(reason)
  }
}

// Returns how many it found.
fn end_earlier_survivors(marks: Marks) -> Int {
  // This worker may have been started by a survivor, and mustn't wait for a lock that it inherited.
  if has_lock(Process.pid(), marks) { _ = Exec.inherited("3") }

  end(marks, :earlier_worker)
}

// Returns the options that start a process with the marks.
pub fn Tracker.marked_start(self, source: Source) -> exec.Start {
  exec.Start {
    env: [
      exec.Variable { name: folder_variable, value: @marks.state_folder },
      exec.Variable { name: source_variable, value: source.label() },
    ],
    extra_fds: [@lock.id()],
  }
}

// Ends all that's still running of these sources.
pub fn Tracker.end_survivors(self, sources: [Source]) {
  _ = end(@marks, :labels(sources.map(source => source.label())))
}

type Scope = earlier_worker | labels(List<Text>)

// How long survivors have, all together, between SIGTERM and SIGKILL.
const grace = 2s

// How long to go on killing. A process may be another user's, or be stuck on a disk.
const kill_time = 3s

// The start time tells it from a later process that has the same id.
data ProcessId { pid: Int, start_time: Int } where pid > 1

// Returns how many it found at first.
fn end(marks: Marks, scope: Scope) -> Int {
  var left = find(marks, scope, [])
  count = left.size
  signal(left, :term)
  signal(left, :cont)
  wait_for_all(left, grace)

  // They may have started others meanwhile.
  give_up_at = Clock.monotonic() + kill_time
  while not left.is_empty() and Clock.monotonic() < give_up_at {
    left = find(marks, scope, left)
    signal(left, :kill)
    wait_for_all(left, 500ms)
  }

  count
}

// One that has just ended can't be signaled, and any other that can't is found again.
fn signal(targets: [ProcessId], kind: unix.SignalKind) {
  for each in targets {
    _ = ProcessControl.signal_exact(each.pid, each.start_time, kind)
  }
}

fn wait_for_all(targets: [ProcessId], time_limit: Duration) {
  tasks.limit_waits(time_limit, () => {
    for each in targets { _ = ProcessControl.wait_for_exit(each.pid, each.start_time) }
  })
}

// Returns the running processes that are in the scope or were found earlier, and all that are
// below them. The worker itself is left out.
fn find(marks: Marks, scope: Scope, earlier: [ProcessId]) -> List<ProcessId> {
  known = Set.of(earlier)
  var found = List<ProcessId>(), others_by_parent = Map<Int, List<ProcessId>>()
  for pid in processes.all_ids() {
    if pid <= 1 or pid == Process.pid() { continue }

    // This comes before the marks, so if the id is reused in between, no process gets the signal.
    :ok(details) = Machine.process(pid) else continue
    start_time = details.start_time else continue
    process = ProcessId { pid, start_time }
    if known.has(process) or is_in_scope(pid, marks, scope) {
      found.push(process)
    } else if processes.read_status(pid)?.parent() is some(parent) {
      others_by_parent.get_or_insert(parent, []).push(process)
    }
  }

  var at = 0
  while at < found.size {
    found.append(others_by_parent.swap_remove(found[at].pid) else [])
    at += 1
  }

  found
}

// A process that has ended, or that hides its details, has neither mark.
fn is_in_scope(pid: Int, marks: Marks, scope: Scope) -> Bool {
  environment = processes.read_environment(pid)
  if environment?.get(folder_variable) != marks.state_folder and not has_lock(pid, marks) {
    return false
  }

  :labels(labels) = scope else return true
  if environment?.get(source_variable) is some(label) { return labels.has(label) }

  // A process stays below the worker for as long as its own program's stet-exec lives.
  processes.settled_origin_of(pid) is :outside
}

fn has_lock(pid: Int, marks: Marks) -> Bool {
  lock = marks.lock else return false
  held = processes.read_descriptor(pid, 3) else return false
  held.position == lock_position(lock) and held.inode == "{lock.inode}"
}
