// Finds screen readers that something else started, such as the desktop at login.
import io
import unix

pub data Stray { name: Text, pid: Int }

// Linux keeps only this much of a process's name.
const max_name_bytes = 15

// Returns a process of this user's that has one of these names.
pub fn find(names: [Text]) -> Stray? {
  for entry in io.list_names("/proc") {
    pid = entry.parse_digits(10) else continue

    // A process may end at any moment, and other users' may be hidden.
    status = io.read("/proc/{pid}/status") catch _ { continue }
    if matching_name(status.utf8_lossy(), names, Process.user()) is some(name) {
      return Stray { name, pid }
    }
  }

  none
}

fn field(status: Str, label: Str) -> Str? {
  for line in status.split('\n') {
    if line.strip_prefix(label) is some(value) { return value.trim() }
  }

  none
}

fn matching_name(status: Str, names: [Text], user: Int) -> Text? {
  // A zombie has ended, and only waits for its parent to notice.
  if (try field(status, "State:")).starts_with("Z") { return none }
  if (try field(status, "Uid:")).words().first()?.to_int() != user { return none }

  running = try field(status, "Name:")
  copy names.first_where(name => name.first_bytes(max_name_bytes) == running)
}
