// Finds screen readers that something else started, such as the desktop at login, or a helper.
import io
import unix
import ./profile { Profile, Program }

// The worker knows these as readers without being told.
pub const usual_readers: List<Text> = ["orca"]

pub data Stray { name: Text, pid: Int, is_from_helper: Bool }

// Linux keeps only this much of a process's name.
const max_name_bytes = 15

// Returns a process of this user's that has one of these names, and that either the worker didn't
// start or one of its helpers did. `helpers` has their process ids.
pub fn find(names: [Text], helpers: [Int]) -> Stray? {
  for entry in io.list_names("/proc") {
    pid = entry.parse_digits(10) else continue
    status = read_status(pid) else continue
    name = matching_name(status, names, Process.user()) else continue
    origin = settled_origin_of(pid)
    if origin is :outside { return Stray { name, pid, is_from_helper: false } }
    if origin is :worker(_) and helpers.any(helper => origin_of(helper) == origin) {
      return Stray { name, pid, is_from_helper: true }
    }
  }

  none
}

pub fn Stray.describe(self) -> Text {
  place = if @is_from_helper { "under a helper" } else { "outside the safety net" }
  "{@name} is running {place}, as process {@pid}"
}

// Returns whether the program, or the file that it runs, has one of these readers' names.
pub fn has_reader_name(program: Program, names: [Text]) -> Bool {
  process = process_name(program.command[0])
  names.any(name => file_name(name) == program.name or process_name(name) == process)
}

// Returns whether the program's whole command is, word for word, that of this profile's reader.
pub fn has_reader_command(program: Program, owner: Profile?) -> Bool {
  owner is some(known) and program.command == known.reader().command
}

// Explains the mistake if the profile lists a reader as a helper, which would speak beside its own.
pub fn unmarked_reader(candidate: Profile, trusted: Profile?, names: [Text]) -> Text? {
  helper = try candidate.programs.first_where(program => {
    not program.claims_speech
      and (has_reader_name(program, names)
        or has_reader_command(program, candidate)
        or has_reader_command(program, trusted))
  })

  "{helper.name} is a screen reader, so it can't run beside {candidate.reader().name}"
}

fn file_name(path: Str) -> Str { path.cut_last('/').1 else path }

// Returns the name of a process that runs this file, as `field` reads it from the process's status.
fn process_name(path: Str) -> Text {
  kept = file_name(path).bytes.first_items(max_name_bytes).utf8_lossy()
  copy kept.replace("\\", "\\\\").replace("\n", "\\n").trim()
}

// A process may end at any moment, and other users' may be hidden.
fn read_status(pid: Int) -> Text? {
  (io.read("/proc/{pid}/status") catch _ { return none }).utf8_lossy()
}

pub fn parent_of(pid: Int) -> Int? {
  status = try read_status(pid)
  field(status, "PPid:")?.to_int()
}

// `branch` is the worker's child that a process is below. Each program has a branch of its own,
// which also adopts that program's orphans.
type Origin = worker(branch: Int) | outside | ended

pub fn is_outside_worker(pid: Int) -> Bool { settled_origin_of(pid) is :outside }

// A parent that ends during the first look hides whose the process is. By the second, the process
// has a new parent, or has ended too.
fn settled_origin_of(pid: Int) -> Origin {
  origin = origin_of(pid)
  if origin is :outside { origin_of(pid) } else { origin }
}

fn origin_of(pid: Int) -> Origin {
  var branch = pid, status = read_status(pid) else return :ended
  while field(status, "PPid:")?.to_int() is some(parent) {
    if parent == Process.pid() { return :worker(branch) }
    branch = parent
    status = read_status(parent) else break
  }

  :outside
}

fn field(status: Str, label: Str) -> Str? {
  for line in status.split('\n') {
    if line.strip_prefix(label) is some(value) { return value.trim() }
  }

  none
}

fn matching_name(status: Str, names: [Text], user: Int) -> Text? {
  // A zombie has ended, and only waits for its parent to notice.
  if (try field(status, "State:")).starts_with("Z") { return none }
  if (try field(status, "Uid:")).words().first()?.to_int() != user { return none }

  running = try field(status, "Name:")
  copy names.first_where(name => process_name(name) == running)
}
