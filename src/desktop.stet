// Reads, changes and restores the desktop's settings.
import exec
import ./plan { Change, Changes, Settings }
import ./profile { Key, Value }

// A value of none means that the setting doesn't exist.
pub port Store {
  get(key: Key) within 5s -> found(Value?) | failed(Text)
  put(key: Key, value: Value?) keeps within 5s -> done | failed(Text)
}

// The settings tool takes a value as an argument, and Linux passes none that's longer than this.
const max_value_bytes = 131_071

// `is_stuck` means that the store didn't answer, so a write may still take effect later.
pub data SettingError { message: Text, is_stuck: Bool = false }

fn no_answer(key: Key) -> SettingError {
  SettingError { message: "the settings tool gave no answer for {key}", is_stuck: true }
}

fn read_setting(key: Key) -> Value? {
  match Store.get(key) {
    :found(value) => value
    :failed(reason) => fail SettingError { message: "{key} can't be read: {reason}" }
    :timed_out | :canceled | :malformed | :cut_short(_) => fail no_answer(key)
  }
}

fn write_setting(key: Key, value: Value?) {
  match Store.put(key, value) {
    :done => {}
    :failed(reason) => fail SettingError { message: "{key} can't be changed: {reason}" }
    :timed_out | :canceled | :malformed | :cut_short(_) => fail no_answer(key)
  }
}

// The desktop has given this as the setting's value.
pub spec fn was_read(key: Key, value: Value?) -> Bool {
  any Store.get(asked) returned answer { asked == key and answer == :found(value) }
}

// `undo` has every setting that has been written, even by a write that failed or timed out, with a
// value that the desktop gave for it.
pub spec fn can_undo_writes(undo: Changes) -> Bool {
  every Store.put(key, _) returned _ { undo.has(key) }
    and every key, change in undo { was_read(key, change.from) }
}

// The store has let a call go unanswered. A refusal is an answer.
pub spec fn got_stuck() -> Bool {
  (any Store.get(_) returned answer { answer is not :found(_) | :failed(_) })
    or (any Store.put(_, _) returned answer { answer is not :done | :failed(_) })
}

// Each setting of `undo` has been dealt with, whatever became of the others.
pub spec fn tried_to_restore(undo: Changes) -> Bool {
  got_stuck() or every key, change in undo { restore(key, change) called }
}

// Each setting of `undo` has been seen to have its old value, or else `left` still has that value.
pub spec fn restored_or_kept(undo: Changes, left: Changes) -> Bool {
  every key, change in undo { was_read(key, change.from) or left.get(key) == change }
}

// Pairs each wanted value with the one that the desktop has now.
pub fn survey(wanted: Settings) -> Changes {
  claim Store.put never called
  claim if succeeds {
    every key, change in result { was_read(key, change.from) }
  }

  claim if succeeds {
    every key: Key { result.get(key).map(change => change.to) == wanted.get(key) }
  }

  // Each of the desktop's values is short enough to be written back.
  claim if succeeds {
    every _, change in result { (change.from?.size else 0) <= max_value_bytes }
  }

  var changes = Changes()
  for key, to in wanted {
    from = read_setting(key)
    if (from?.size else 0) > max_value_bytes {
      fail SettingError { message: "the value of {key} is too long to be restored" }
    }

    changes[key] = Change { from, to }
  }

  changes
}

pub fn apply(changes: Changes) {
  // Nothing is touched that `changes` couldn't undo.
  claim before Store.put(key, value) { changes.get(key) is some(change) and value == change.to }
  claim every Store.put(key, _) returned _ { changes.has(key) }

  // Each setting gets its new value, or is seen to have it, whatever it had when it was surveyed.
  claim if succeeds {
    every key, change in changes {
      was_read(key, change.to) or Store.put(key, change.to) returned :done
    }
  }

  // A setting that was right may have been changed since, by a program as it stopped.
  var still_right = Set<Key>()
  for key, change in changes {
    invariant every other in still_right {
      changes.get(other) is some(each) and was_read(other, each.to)
    }

    if change.from == change.to and read_setting(key) == change.to { still_right.add(key) }
  }

  for key, change in changes {
    if not still_right.has(key) { write_setting(key, change.to) }
  }
}

// Gives a setting the value that it had before the trial, or removes it if it had none.
pub fn restore(key: Key, change: Change) {
  claim before Store.put(written, value) { written == key and value == change.from }
  claim if succeeds {
    last Store.get(key) returned answer and answer == :found(change.from)
  }

  claim change.from == change.to or Store.put(key, change.from) called
  claim if fails SettingError { is_stuck: true, .. } { got_stuck() }

  // A setting that the trial wrote is written again even if it looks right, since the trial's write
  // may still be on its way.
  if change.from == change.to and read_setting(key) == change.from { return }

  // If the store refuses, as it does for a locked key, the value may be right all the same.
  var refusal: SettingError? = none
  write_setting(key, change.from) catch e {
    if e.is_stuck { fail e }
    refusal = e
  }

  if read_setting(key) != change.from {
    fail refusal else SettingError { message: "{key} didn't keep its old value" }
  }
}

// `tool` is dconf, or another program that has its `read`, `write` and `reset` commands.
// `marked` gives it the marks by which a worker finds what it has left running.
pub data Dconf { tool: Text, marked: exec.Start = exec.Start {} }

// A tool may leave its write to a background process, which is killed if it takes longer than this.
const background_time = 3s

pub Dconf is Store {
  fn get(self, key: Key) -> Store.get { @read_value(key) }

  fn put(self, key: Key, value: Value?) -> Store.put {
    // A write is only over once all that it started has ended. The only other run is a read-back.
    claim before exec.run(options: given) { given.group is :tree(_) or exec.run failed _ }

    words: List<Text> = if value is some(text) { ["write", key, text] } else { ["reset", key] }
    result = @run(words, :tree(background_time)) catch e {
      // What had to be killed may only have been a daemon.
      if e.reason is :output_incomplete and @read_value(key) == :found(value) { return :done }
      return :failed("{e}")
    }

    _ = @output_of(result) catch e { return :failed(e.reason) }
    :done
  }
}

fn Dconf.read_value(self, key: Key) -> Store.get {
  result = @run(["read", key], :new_group) catch e { return :failed("{e}") }
  output = @output_of(result) catch e { return :failed(e.reason) }
  if output.is_blank() { return :found(none) }
  value = Value.of(output.trim_suffix("\n")) else return :failed("its value has a NUL")
  :found(value)
}

fn Dconf.run(self, words: [Text], group: exec.ProcessGroup) -> exec.RunResult {
  options = exec.Start { ..@marked, output: :pipe, error: :pipe, group }
  exec.run(exec.any_program(@tool, words), options, stop: exec.StopOptions { grace: 1s })
}

data ToolFailed { reason: Text }

fn Dconf.output_of(self, result: exec.RunResult) -> Text {
  output = result.output_if_ok() else fail ToolFailed {
    reason: "{@tool} exited with {result.code()} {result.error.utf8_lossy().trim()}".trim(),
  }

  copy (output.utf8() else fail ToolFailed { reason: "its value isn't UTF-8" })
}
