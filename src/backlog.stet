// Tells whether the relay has read all that its readers have sent so far.
import net
import tasks
import ./folder { Folder }

// The relay only needs a moment to read what a reader has sent, unless the speech service is hung.
const catch_up_time = 500ms

pub type Connections {
  // The relay's socket is here.
  folder: Folder,
  // The relay's connections that may have more to read.
  readers: List<net.ConnId> = [],
}

pub shared port Backlog = Connections {
  add_reader,
  remove_reader,
  note_read,
  is_empty,
  relay_folder,
}

const backlog_shrank: tasks.Notify = tasks.Notify.new()

pub fn Connections.new(folder: Folder) -> Connections { Connections { folder } }

// Waits until the relay has read everything, or until that no longer matters to the caller. Returns
// false if neither has happened in time.
pub fn catch_up(still_matters: fn() -> Bool) -> Bool {
  tasks.limit_waits(catch_up_time, () => {
    // The relay takes its clients in order, so it has all the earlier ones when it ends this one.
    probe = net.connect_at(Backlog.relay_folder().relay_socket())
    Net.shutdown(probe)
    _ = probe.next()
    _ = backlog_shrank.wait_until(() => not still_matters() or Backlog.is_empty())
    not still_matters() or Backlog.is_empty()
  }) catch _ {
    false
  }
}

fn Connections.add_reader(edit self, reader: net.ConnId) { @readers.push(reader) }

fn Connections.remove_reader(edit self, reader: net.ConnId) {
  @readers.retain(other => other != reader)
  backlog_shrank.wake_all()
}

fn Connections.note_read(edit self) { backlog_shrank.wake_all() }

fn Connections.is_empty(self) -> Bool { @readers.all(reader => Net.peek(reader) is :quiet) }

fn Connections.relay_folder(self) -> Folder { @folder }
