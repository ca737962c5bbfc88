// The worker's private folder, and the files in it.
import cores
import io
import printf
import tasks

pub data Folder { path: Path }

pub const relay_socket_name = "speech.sock"

pub fn Folder.state(self) -> Path { "{@path}/state.json" }
pub fn Folder.log(self) -> Path { "{@path}/log.txt" }
pub fn Folder.control_socket(self) -> Path { "{@path}/control.sock" }
pub fn Folder.relay_socket(self) -> Path { "{@path}/{relay_socket_name}" }
pub fn Folder.worker_lock(self) -> Path { "{@path}/worker.lock" }
pub fn Folder.programs_lock(self) -> Path { "{@path}/programs.lock" }

// Adds lines to the log. A full or stalled disk mustn't keep speech from coming back, so lines that
// can't be saved go to standard error instead.
pub fn Folder.record(self, lines: [Text]) {
  if lines.is_empty() { return }
  now = Clock.now()
  text = lines.map(line => "{now} {printf.replace_control_chars(line)}\n").join("")
  append(@log(), text, 2s) catch e {
    // That may be a paused terminal or a file on the same disk, and then the lines are lost.
    append("/dev/stderr", "safety-net: the log can't be written: {e}\n{text}", 500ms) catch _ {}
  }
}

fn append(file: Path, text: Text, time_limit: Duration) {
  tasks.limit_waits(time_limit, () => cores.without_blocking(() => io.append_lines(file, text)))
}
