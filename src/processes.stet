// Reads what Linux says of processes in /proc. A process may end at any moment, and another user's
// may be hidden, so its details can always be missing.
import io
import system
import unix

pub fn all_ids() -> List<Int> {
  io.list_names("/proc").filter_map(entry => entry.parse_digits(10))
}

// Returns the value on the line that begins with this label.
fn field(details: Str, label: Str) -> Str? {
  for line in details.split('\n') {
    if line.strip_prefix(label) is some(value) { return value.trim() }
  }

  none
}

pub data Status { text: Text }

pub fn read_status(pid: Int) -> Status? {
  Status { text: (io.read("/proc/{pid}/status") catch _ { return none }).utf8_lossy() }
}

pub fn Status.name(self) -> Str? { field(@text, "Name:") }

pub fn Status.user(self) -> Int? { field(@text, "Uid:")?.words().first()?.to_int() }

pub fn Status.parent(self) -> Int? { field(@text, "PPid:")?.to_int() }

// A zombie has ended, and only waits for its parent to notice.
pub fn Status.is_living(self) -> Bool {
  field(@text, "State:") is some(state) and not state.starts_with("Z")
}

// Linux keeps only this much of a process's name.
const max_name_bytes = 15

pub fn file_name(path: Str) -> Str { path.cut_last('/').1 else path }

// Returns what `Status.name` gives for a process that runs this file.
pub fn name_for(path: Str) -> Text {
  kept = file_name(path).bytes.first_items(max_name_bytes).utf8_lossy()
  copy kept.replace("\\", "\\\\").replace("\n", "\\n").trim()
}

// `branch` is the worker's child that a process is below. Each program has a branch of its own,
// which also adopts that program's orphans.
pub type Origin = worker(branch: Int) | outside | ended

pub fn origin_of(pid: Int) -> Origin {
  var branch = pid, status = read_status(pid) else return :ended
  while status.parent() is some(parent) {
    if parent == Process.pid() { return :worker(branch) }
    branch = parent
    status = read_status(parent) else break
  }

  :outside
}

// A parent that ends during the first look hides whose the process is. By the second, the process
// has a new parent, or has ended too.
pub fn settled_origin_of(pid: Int) -> Origin {
  origin = origin_of(pid)
  if origin is :outside { origin_of(pid) } else { origin }
}

// The variables that a process was started with.
pub type Environment { bytes: List<u8> }

pub fn read_environment(pid: Int) -> Environment? {
  Environment { bytes: io.read("/proc/{pid}/environ") catch _ { return none } }
}

pub fn Environment.get(self, name: Str) -> Text? {
  start = "{name}="
  entry = try @bytes.split(0).first_where(each => each.starts_with(start))
  system.decode_file_name(entry[start.size..])
}

// Linux only shows the inode from 5.14 on. It's kept as text, since it may not fit in an Int.
pub data Descriptor { position: Int?, inode: Text? }

pub fn descriptor_numbers(pid: Int) -> List<Int> {
  names = io.list_names("/proc/{pid}/fdinfo") catch _ { return [] }
  names.filter_map(name => name.parse_digits(10))
}

pub fn read_descriptor(pid: Int, number: Int) -> Descriptor? {
  details = (io.read("/proc/{pid}/fdinfo/{number}") catch _ { return none }).utf8_lossy()
  Descriptor { position: field(details, "pos:")?.to_int(), inode: field(details, "ino:") }
}
