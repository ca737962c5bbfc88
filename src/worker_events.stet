// Waiting for the next event, and answering the tester's commands.
part of worker

// Something that ends whatever the worker was doing.
type Interruption = stopping

// Waits for one event and handles it, or returns at the deadline.
fn Worker.wait(edit self, deadline: MonotonicTime) {
  (signal, accepted, _) = tasks.race(
    () => @signals.next(),
    () => @listener.next_client(),
    () => tasks.sleep(deadline - Clock.monotonic()),
  )

  if signal is some(:term | :int) { fail Interruption.stopping }
  if take accepted is :ok(caller) { @serve_caller(caller) }
}

fn Worker.serve_caller(edit self, take caller: net.Conn) {
  request = control.receive(caller) else return
  match request {
    :status => control.answer(caller, true, @status())
  }
}

fn Worker.status(self) -> List<Text> {
  names = @programs.list().map(program => copy program.name)
  [
    "Trusted profile: {@state.trusted?.name else "none yet"}.",
    "Running: {if names.is_empty() { "nothing" } else { names.join(", ") }}.",
    "Log: {@config.folder.log().display()}",
  ]
}
