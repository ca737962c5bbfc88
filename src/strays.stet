// Finds screen readers that something else started, such as the desktop at login, or a helper.
import unix
import ./processes { Status, origin_of }

pub data Stray { name: Text, pid: Int, is_from_helper: Bool }

// Returns a process of this user's that has one of these names, and that either the worker didn't
// start or one of its helpers did. `helpers` has their process ids.
pub fn find(names: [Text], helpers: [Int]) -> Stray? {
  for pid in processes.all_ids() {
    status = processes.read_status(pid) else continue
    name = matching_name(status, names, Process.user()) else continue
    origin = processes.settled_origin_of(pid)
    if origin is :outside { return Stray { name, pid, is_from_helper: false } }
    if origin is :worker(_) and helpers.any(helper => origin_of(helper) == origin) {
      return Stray { name, pid, is_from_helper: true }
    }
  }

  none
}

fn matching_name(status: Status, names: [Text], user: Int) -> Text? {
  if not status.is_living() or status.user() != user { return none }
  running = try status.name()
  copy names.first_where(name => processes.name_for(name) == running)
}

pub fn Stray.describe(self) -> Text {
  place = if @is_from_helper { "under a helper" } else { "outside the safety net" }
  "{@name} is running {place}, as process {@pid}"
}
