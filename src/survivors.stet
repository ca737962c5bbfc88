// Ends what programs have left running, as they do if their stet-exec is killed. Each program
// starts with two marks, which its own processes inherit. There are two because a script may clear
// its variables, or close its files.
import exec
import io
import system
import tasks
import unix
import ./strays

// One mark is this variable, which has the absolute path of the state folder.
pub const variable: Setting = "SAFETY_NET_STARTED_BY"

// The other is descriptor 3, which has the programs' lock open at this position. Anyone may open or
// lock that file, but it's empty, so nobody else has a reason to be there.
// Linux shows a descriptor's inode and not its device, so the position gives that.
pub fn lock_position(lock: io.Stat) -> Int { 715_827 + lock.device }

// This variable says which run of a program a marked process came from.
pub const run_variable: Setting = "SAFETY_NET_RUN"

pub data Marks { state_folder: Text, lock: io.Stat? }

type Scope = earlier_worker | runs(List<Text>)

// How long to go on killing. A process may be another user's, or be stuck on a disk.
const kill_time = 3s

// The start time tells it from a later process that has the same id.
data ProcessId { pid: Int, start_time: Int } where pid > 1

// Returns how many it found. Only call this before starting any program, and with the worker's
// lock.
pub fn end_all(marks: Marks, grace: Duration) -> Int {
  // This worker may have been started by a survivor, and mustn't wait for a lock that it inherited.
  if has_lock(Process.pid(), marks) { _ = Exec.inherited("3") }

  end(marks, :earlier_worker, grace)
}

// Ends what's left of some of this worker's own runs.
pub fn end_runs(marks: Marks, runs: [Text], grace: Duration) { _ = end(marks, :runs(runs), grace) }

fn end(marks: Marks, scope: Scope, grace: Duration) -> Int {
  var left = find(marks, scope, [])
  count = left.size
  signal(left, :term)
  signal(left, :cont)
  wait_for_all(left, grace)

  // They may have started others meanwhile.
  give_up_at = Clock.monotonic() + kill_time
  while not left.is_empty() and Clock.monotonic() < give_up_at {
    left = find(marks, scope, left)
    signal(left, :kill)
    wait_for_all(left, 500ms)
  }

  count
}

// One that has just ended can't be signaled, and any other that can't is found again.
fn signal(processes: [ProcessId], kind: unix.SignalKind) {
  for each in processes {
    _ = ProcessControl.signal_exact(each.pid, each.start_time, kind)
  }
}

fn wait_for_all(processes: [ProcessId], time_limit: Duration) {
  tasks.limit_waits(time_limit, () => {
    for each in processes { _ = ProcessControl.wait_for_exit(each.pid, each.start_time) }
  })
}

// Returns the running processes that are in the scope or were found earlier, and all that are
// below them. The worker itself is left out.
fn find(marks: Marks, scope: Scope, earlier: [ProcessId]) -> List<ProcessId> {
  known = Set.of(earlier)
  var found = List<ProcessId>(), others_by_parent = Map<Int, List<ProcessId>>()
  for entry in io.list_names("/proc") {
    pid = entry.parse_digits(10) else continue
    if pid <= 1 or pid == Process.pid() { continue }

    // This comes before the marks, so if the id is reused in between, no process gets the signal.
    :ok(details) = Machine.process(pid) else continue
    start_time = details.start_time else continue
    process = ProcessId { pid, start_time }
    if known.has(process) or is_in_scope(pid, marks, scope) {
      found.push(process)
    } else if strays.parent_of(pid) is some(parent) {
      others_by_parent.get_or_insert(parent, []).push(process)
    }
  }

  var at = 0
  while at < found.size {
    found.append(others_by_parent.swap_remove(found[at].pid) else [])
    at += 1
  }

  found
}

// A process may end at any moment, or hide its details. Then it has neither mark.
fn is_in_scope(pid: Int, marks: Marks, scope: Scope) -> Bool {
  environment = io.read("/proc/{pid}/environ") catch _ { List<u8>() }
  if value_of(variable, environment) != marks.state_folder and not has_lock(pid, marks) {
    return false
  }

  :runs(runs) = scope else return true

  // A process stays below the worker for as long as its own program's stet-exec lives.
  run = value_of(run_variable, environment) else return strays.is_outside_worker(pid)
  runs.has(run)
}

fn value_of(name: Str, environment: [u8]) -> Text? {
  start = "{name}="
  entry = try environment.split(0).first_where(each => each.starts_with(start))
  system.decode_file_name(entry[start.size..])
}

fn has_lock(pid: Int, marks: Marks) -> Bool {
  lock = marks.lock else return false
  details = io.read("/proc/{pid}/fdinfo/3") catch _ { return false }
  details.starts_with("pos:\t{lock_position(lock)}\n")
    and details.contains("\nino:\t{lock.inode}\n")
}
