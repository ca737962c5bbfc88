// Decides what the log gets of a program's last lines. Any program, even a helper such as
// braille's, may print what the reader says. So if a reader asked for speech during a run, that
// run's lines are left out, unless the tester has asked for them.
//
// A run is watched from just before its program starts. The relay reports each request for speech
// as it reads it, and the run ends once the relay has read all that was sent in time.
import tasks
import ./backlog
import ./capture
import ./profile { Name }
import ./run_id { RunId }
import ./tail { Tail }

type Run { has_ended: Bool = false, may_repeat_speech: Bool = false }

pub type Runs { logs_private_lines: Bool, by_id: Map<RunId, Run> = Map() }

pub shared port Privacy = Runs { watch, note_speech, depends_on_speech, note_end, screen, forget }

pub type Lines = shown(List<Text>) | left_out

pub fn Runs.new(logs_private_lines: Bool = false) -> Runs { Runs { logs_private_lines } }

// Returns the log's entries for the lines of a program that has ended, and forgets its run.
pub fn take_entries(run: RunId, name: Name) -> List<Text> {
  // Nothing that a program prints can pass for one of the worker's own entries.
  claim every entry in result { is_entry_for_lines(entry, name) }

  // A run's lines are judged by the speech of that same run.
  claim before Privacy.screen(judged, _) { judged == run }
  claim before capture.finish(finished) { finished == run }

  end_run(run)
  lines = Privacy.screen(run, capture.finish(run))
  Privacy.forget(run)
  match lines {
    :shown(shown) => shown.map(line => "{name} printed: {line}")
    :left_out => [left_out_entry(name)]
  }
}

pub spec fn is_entry_for_lines(entry: Text, name: Name) -> Bool {
  entry.starts_with("{name} printed: ") or entry == left_out_entry(name)
}

fn left_out_entry(name: Name) -> Text {
  "{name}'s lines are left out, since they may repeat speech."
}

// Later speech isn't part of this run, so call this as soon as its program is seen to have ended.
//
// A reader may speak and crash before the relay has even accepted its connection. If that can't be
// ruled out, the run counts as having had speech.
pub fn end_run(run: RunId) {
  may_have_missed_speech =
    Privacy.depends_on_speech(run) and not backlog.catch_up(() => Privacy.depends_on_speech(run))
  if not tasks.is_canceled() { Privacy.note_end(run, may_have_missed_speech) }
}

fn Runs.watch(edit self, id: RunId) { @by_id[id] = Run {} }

fn Runs.note_speech(edit self) {
  claim every _, run in @by_id { run.may_repeat_speech or run.has_ended }

  for _, edit run in @by_id {
    if not run.has_ended { run.may_repeat_speech = true }
  }
}

// Returns whether more speech would change what's logged of this run.
fn Runs.depends_on_speech(self, id: RunId) -> Bool {
  run = @by_id.get(id) else return false
  not (@logs_private_lines or run.may_repeat_speech or run.has_ended)
}

fn Runs.note_end(edit self, id: RunId, may_have_missed_speech: Bool) {
  edit run = @by_id.get(id) else return
  if run.has_ended { return }
  run.has_ended = true
  if may_have_missed_speech { run.may_repeat_speech = true }
}

fn Runs.screen(self, id: RunId, tail: Tail) -> Lines {
  // Unless the tester has asked for them, no line comes out of a run that had speech.
  claim if @by_id[id].may_repeat_speech and not @logs_private_lines {
    if result is :shown(shown) { shown.is_empty() }
  }

  run = @by_id.get(id) else panic("a run is watched until its program is forgotten")
  lines = tail.list()
  is_private = run.may_repeat_speech and not @logs_private_lines
  if is_private and not lines.is_empty() { :left_out } else { :shown(lines) }
}

fn Runs.forget(edit self, id: RunId) { _ = @by_id.swap_remove(id) }
