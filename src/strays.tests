import io
import system { FakeDisk }
import ./known_readers { has_reader_name }
import ./profile { Program }

fn status(name: Str, state: Str, user: Int) -> Status {
  users = "{user}\t{user}\t{user}\t{user}"
  Status { text: "Name:\t{name}\nUmask:\t0022\nState:\t{state}\nUid:\t{users}\n" }
}

test "only this user's living readers count" {
  names: List<Text> = ["orca", "experimental-reader"]
  expect matching_name(status("orca", "S (sleeping)", 1000), names, 1000) == "orca"
  expect matching_name(status("orca", "T (stopped)", 1000), names, 1000) == "orca"
  expect matching_name(status("experimental-re", "R", 1000), names, 1000) == "experimental-reader"
  expect matching_name(status("orca", "Z (zombie)", 1000), names, 1000) is none
  expect matching_name(status("orca", "S (sleeping)", 120), names, 1000) is none
  expect matching_name(status("orcas", "S (sleeping)", 1000), names, 1000) is none
  expect matching_name(Status { text: "" }, names, 1000) is none
}

fn add_process(pid: Int, name: Str, parent: Int) {
  io.make_folders("/proc/{pid}")
  io.save("/proc/{pid}/status", status(name, "S", Process.user()).text + "PPid:\t{parent}\n")
}

test "a reader is a stray unless it's below the worker, and isn't below a helper"
    with Fs, Disk, FileInfo, FileControl = FakeDisk.new(), Process = unix.FakeProcess.new() {
  add_process(1, "init", parent: 0)
  add_process(9010, "stet-exec", parent: Process.pid())
  add_process(9011, "orca", parent: 9010)
  add_process(9020, "stet-exec", parent: Process.pid())
  add_process(9021, "launcher", parent: 9020)
  expect find(["orca"], [9021]) is none

  (parent, place) = each(
    (1, "outside the safety net"),
    (9021, "under a helper"),
    (9020, "under a helper"),  // The helper has left it an orphan.
  )

  add_process(9030, "orca", parent)
  expect find(["orca"], [9021])?.describe() == "orca is running {place}, as process 9030"
}

test "the worker's own reader isn't a stray if its parent ends during the search"
    with Fs, Disk, FileInfo, FileControl = FakeDisk.new(), Process = unix.FakeProcess.new() {
  add_process(9011, "orca", parent: 9020)
  add_process(9020, "stet-exec", parent: Process.pid())

  // Its first two reads still show the parent that has gone.
  earlier = status("orca", "S", Process.user()).text + "PPid:\t9010\n"
  for _ in 0..2 { Fs.read.answer_next(:ok(copy earlier.bytes)) }

  expect find(["orca"], []) is none
}

test "a reader is found if it was named by its path, or if Linux cuts a letter of its name in two" {
  (given, shown) = each(("/opt/bin/odilia", "odilia"), ("программа-чтения", "програм\u{fffd}"))
  expect matching_name(status(shown, "S", 1000), [given], 1000) == given
}

// These are one to four bytes long, or are special in a status file.
table Letter | text: Str {
  plain      | "a"
  russian    | "ж"
  chinese    | "读"
  emoji      | "🔊"
  space      | " "
  backslash  | "\\"
  line_break | "\n"
}

test "a reader is known whatever its file is called, as a process and as a program" (
  letters: List<Letter>,
) with Fs, Disk, FileInfo, FileControl = FakeDisk.new(), Process = unix.FakeProcess.new() {
  file = "r" + letters.map(letter => letter.text).join("")
  given: Text = each("", "./", "/opt/bin/") + file

  // This is what Linux does to the name.
  shown = file.bytes.first_items(15).replace("\\", "\\\\").replace("\n", "\\n")
  io.make_folders("/proc/77")
  io.save("/proc/77/status", concat(["Name:\t", shown, "\nState:\tS\nUid:\t{Process.user()}\n"]))

  expect find([given], [])?.pid == 77 and find(["q{file}"], []) is none
  expect has_reader_name(Program { name: "zoom", command: ["/usr/bin/{file}"] }, [given])
}
