// Listens on a socket in the worker's folder, and puts the socket back if it's deleted.
import cores
import io
import net
import queue { Queue }
import system
import tasks
import ./folder { Folder }

const check_interval = 1s

// Each socket has one of these. Its clients wait here, so that none is lost with an old listener.
pub shared port Clients = Queue<net.Conn> { handle }

pub fn new_queue() -> Queue<net.Conn> { Queue<net.Conn>.new(system.no_limit) }

fn clients(take request: queue.Request<net.Conn>) -> queue.Response<net.Conn> {
  Clients.handle(request)
}

pub fn next_client() -> tasks.Next<net.Conn> { queue.pop(clients) }

const check_wanted: tasks.Notify = tasks.Notify.new()

// Brings each socket's next check forward, for a reader that's about to start and connect.
pub fn check_now() { check_wanted.wake_all() }

pub type Listener { folder: Folder, path: Path, socket: net.Conn, file: io.Stat? }

pub fn Listener.open(folder: Folder, path: Path) -> Listener {
  socket = net.listen_at(path)
  Listener { folder, path, socket, file: io.stat(path) }
}

// Adds each client to `Clients`, until it's canceled.
pub fn Listener.serve(self) {
  var current = @serve_until_replaced() else return
  loop { current = current.serve_until_replaced() else return }
}

// Returns the new listener, or none if it's canceled.
fn Listener.serve_until_replaced(self) -> Listener? {
  next = tasks.cancel_when(() => @replace_when_lost(), () => @accept_all())
  Net.close(@socket)
  next
}

// Returns the new listener, or none if it's canceled.
fn Listener.replace_when_lost(self) -> Listener? {
  var has_failed = false
  loop {
    _ = check_wanted.wait(check_interval)
    if tasks.is_canceled() { return none }
    if not @is_lost() { continue }

    next = @reopen() catch e {
      if not has_failed {
        @folder.record(["{@path.display()} can't be put back yet: {e}."])
      }

      has_failed = true
      continue
    }

    @folder.record(["{@path.display()} had gone, and has been put back."])
    return next
  }
}

// A disk that fails doesn't show that the socket has gone, and one that stalls mustn't stop speech.
fn Listener.is_lost(self) -> Bool {
  path = @path
  found = cores.without_blocking(() => io.stat(path)) catch _ { return false }
  not (found is some(now) and @file is some(ours) and now.is_same_file(ours))
}

// It's the folder that keeps other users out, and that may have been deleted too.
fn Listener.reopen(self) -> Listener {
  io.make_private_folders(@folder.path)
  Listener.open(@folder, @path)
}

fn Listener.accept_all(self) {
  loop {
    match take @socket.next_client() {
      :ok(client) => if not queue.try_put(clients, client) { panic("the queue has no limit") }
      :not_yet => {}
      :done => return
    }
  }
}
