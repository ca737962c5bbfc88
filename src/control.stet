// How the other commands talk to the worker: one line of JSON each way, over a Unix socket.
import error
import json { Json }
import net
import sockets
import streams
import system
import tasks
import unix
import ./profile { Name, Profile }
import ./trial { Uptime }

pub type Request =
  | status
  | plan(Profile)
  | switch(Profile)
  | confirm(sent_at: Uptime)
  | back
  | revert(Name?)

pub Request is Json

pub data Reply { is_ok: Bool, lines: List<Text> }
Reply is Json

// The worker serves callers between its other jobs, so a stuck one mustn't hold it up for long.
const caller_time_limit = 500ms

fn read_message<T: Json + Owned>(connection: net.Conn) -> T {
  var lines = streams.LineReader.new(system.no_limit)
  if not connection.next_line(edit lines) { fail error.other("the connection closed") }
  json.decode_strict<T>(lines.line())
}

pub fn ask(worker: net.Conn, request: Request) -> Reply {
  // A request that changes something is carried out however late, so giving up would mislead.
  time_limit = if request is :status | :plan(_) { 2m } else { forever }
  tasks.limit_waits(time_limit, () => {
    worker.add("{json.encode(request)}\n")
    read_message<Reply>(worker)
  })
}

// Returns none unless the caller is this user and sends a request, since one can start programs.
pub fn receive(caller: net.Conn) -> Request? {
  claim if result is not none {
    any Sockets.peer_credentials(asked) returned :known(peer) {
      identical(asked, caller) and last Process.user returned user and peer.user == user
    }
  }

  :known(peer) = Sockets.peer_credentials(caller) else return none
  if peer.user != Process.user() { return none }
  tasks.limit_waits(caller_time_limit, () => read_message<Request>(caller)) catch _ { return none }
}

// What was asked for is done whether or not the caller has waited to hear about it.
pub fn answer(caller: net.Conn, is_ok: Bool, lines: [Text]) {
  line = "{json.encode(Reply { is_ok, lines })}\n"
  tasks.limit_waits(caller_time_limit, () => caller.add(line)) catch _ { return }
}
