// Keeps a second worker from using the same state folder, even if that has been moved or deleted.
import codec
import error
import io
import net
import sha256
import sockets
import unix
import ./folder { Folder }
import ./placed
import ./processes

pub data AlreadyRunning {}

// Other workers are refused until this is dropped, or the process ends.
pub type Reservation { names: List<net.Conn?>, lock: io.Lock }

// Makes the folder if it's missing.
pub fn reserve(folder: Folder) -> Reservation {
  // The path counts both as it's given and with its links resolved, since a link can be moved too.
  given = absolute(folder.path.display())
  var names: List<net.Conn?> = [reserve_path(given)]
  io.make_private_folders(folder.path)
  resolved = io.real_path(folder.path)
  if resolved != given { names.push(reserve_path(resolved)) }

  // This covers the same folder at another path, as after a move.
  lock = io.lock(folder.worker_lock(), 0s) catch io.Error { reason: :busy, .. } {
    fail AlreadyRunning {}
  }

  Reservation { names, lock }
}

fn absolute(path: Str) -> Text {
  whole: Text = if path.starts_with("/") { path } else { "{placed.working_folder()}/{path}" }
  "/" + whole.split('/').filter(name => name is not "" | ".").join("/")
}

// An abstract socket has no file to lose, and Linux frees its name as soon as the worker ends.
// Anyone can take such a name, and another user mustn't be able to keep the tester from having
// speech. So this returns none if one has.
fn reserve_path(path: Str) -> net.Conn? {
  name = "@safety-net/{Process.user()}/{codec.hex(sha256.sha256(path))}"
  if take bind(name) is some(socket) { return socket }
  if not is_held_by_another_user(name) { fail AlreadyRunning {} }

  // A worker that has just ended looks the same.
  bind(name)
}

// Returns none if the name is taken.
fn bind(name: Str) -> net.Conn? {
  reason = match take Sockets.open(:local) {
    :ok(socket) => match Sockets.bind(socket, net.any_named_socket(name), 0) {
      :done => return socket
      :failed(:in_use) => return none
      :failed(cause) => cause
    }
    :failed(cause) => cause
  }

  fail error.other("the folder can't be reserved: {reason}")
}

// Linux lists everyone's sockets, but only shows the descriptors of this user's own processes.
fn is_held_by_another_user(name: Str) -> Bool {
  listing = (io.read("/proc/net/unix") catch _ { return false }).utf8_lossy()
  entry = listing.lines().first_where(line => line.ends_with(" {name}")) else return false
  inode = entry.words().get(6) else return false
  pids = processes.all_ids() catch _ { return false }
  not pids.any(pid => may_hold(pid, inode))
}

// A descriptor whose inode isn't shown could be the one.
fn may_hold(pid: Int, inode: Str) -> Bool {
  processes.descriptor_numbers(pid).any(number => {
    held = processes.read_descriptor(pid, number) else return false
    held.inode is none or held.inode == inode
  })
}
