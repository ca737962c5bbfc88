// Runs a test's steps beside a real relay, with no worker.
import tasks
import ./folder { Folder }
import ./listener { Clients, Listener }
import ./relay
import ./speech { Service }

// The relay's socket, speech.sock, is here.
pub fn relay_folder() -> Folder { Folder { path: "." } }

pub fn service() -> Service { Service { socket: "speechd.sock" } }

// Returns an exit code, which is 0 unless the steps fail.
pub fn beside_relay<E>(steps: fn() fails E) -> u8 {
  socket = Listener.open(relay_folder(), relay_folder().relay_socket()) catch _ { return 1 }
  with Clients = listener.new_queue() {
    tasks.cancel_when(
      steps,
      () => tasks.cancel_when(() => relay.serve(service()), () => socket.serve()),
    ) catch _ {
      return 1
    }
  }

  0
}
