// Getting back to the trusted profile. No step waits for an earlier one to succeed, apart from the
// new reader for the old one to end, so speech comes back whatever else is broken.
part of worker

// Ends any trial. The reader is restarted even if both profiles use it, since it may be what froze.
// A repeat only announces the problems that are new.
fn Worker.go_back(edit self, news: Text, details: [Text] = [], is_repeat: Bool = false) {
  claim desktop.tried_to_restore(old @state.undo)
  claim desktop.restored_or_kept(old @state.undo, @state.undo)
  claim before Store.put(key, value) {
    (old @state.undo).get(key) is some(change) and value == change.from
  }

  // Whatever else fails, it tries to stop the trial's programs and to start the trusted ones.
  claim @trial is none and state.has_same_profiles(@state, old @state)
  claim every program in old @programs.list() {
    @trusted_programs().has(program) or Programs.stop(_, program) called
  }

  claim every program in @trusted_programs() {
    @programs.list().has(program) or Programs.start(_, program) failed _
  }

  listener.check_now()
  @trial = none

  // These share one write, so that a slow disk doesn't prolong the silence for the details.
  @record([news] + details)
  var problems = @stop_for_return()
  problems += @restore_settings()
  problems += @save_if_needed()
  problems += @start_trusted(_ => true)
  known = if is_repeat { copy @upkeep.reported } else { Set<Text>() }
  @upkeep = Upkeep { reported: known.union(Set.of(problems)) }

  outcome = if @state.trusted is some(trusted) {
    "Using the trusted profile, {trusted.name}."
  } else {
    "No profile is trusted yet, so no reader was started."
  }

  @record([outcome] + problems)
  report = [news, outcome] + problems
  @announce(if is_repeat { problems.filter(problem => not known.has(problem)) } else { report })
  @answer_callers(problems.is_empty(), report)
}

fn Worker.shut_down(edit self) {
  claim desktop.tried_to_restore(old @state.undo)
  claim desktop.restored_or_kept(old @state.undo, @state.undo)

  if @trial is not none { @record([@explain("the safety net was told to stop")]) }
  problems = @stop_programs(_ => true) + @restore_settings() + @save_if_needed()
  report = ["The safety net has stopped, and so have its programs."] + problems
  @tell(report)
  @answer_callers(false, report)
}

fn Worker.answer_callers(edit self, is_back: Bool, report: [Text]) {
  if @trial_caller.take() is some(caller) { control.answer(caller, false, report) }
  if @back_caller.take() is some(caller) { control.answer(caller, is_back, report) }
}

fn Worker.trusted_folder(self) -> Str { @state.folder else @starting_folder }

fn Worker.trusted_programs(self) -> List<PlacedProgram> {
  claim if @state.trusted is some(trusted) {
    result == placed.programs_in(trusted.programs, @trusted_folder())
  } else {
    result.is_empty()
  }

  placed.programs_in(@state.trusted?.programs else [], @trusted_folder())
}

fn Worker.missing_programs(self) -> List<PlacedProgram> {
  plan.to_start(@programs.list(), @trusted_programs())
}

// Stops the reader, and any helper that isn't the trusted profile's. Returns what went wrong.
fn Worker.stop_for_return(edit self) -> List<Text> {
  wanted = @trusted_programs()
  @stop_programs(each => each.program.claims_speech or not wanted.has(each))
}

// Returns what went wrong.
fn Worker.stop_programs(edit self, is_unwanted: fn(PlacedProgram) -> Bool) -> List<Text> {
  claim identical(@state, old @state)
  claim every program in old @programs.list() {
    not is_unwanted(program) or Programs.stop(_, program) called
  }

  var problems = List<Text>()
  unwanted = @programs.list().filter(is_unwanted)
  for at, each in reverse unwanted {
    invariant every done in at..unwanted.size { Programs.stop(_, unwanted[done]) called }

    exit = @programs.stop(each) catch e {
      problems.push("{e.message}.")
      continue
    }

    @record(exit?.entries() else ["Stopped {each.program.name}."])
  }

  problems
}

// Undoes a trial's settings, and returns what went wrong. Follow it with `save_if_needed`, or a
// restart would undo them again.
fn Worker.restore_settings(edit self) -> List<Text> {
  claim desktop.tried_to_restore(old @state.undo)
  claim desktop.restored_or_kept(old @state.undo, @state.undo)
  claim before Store.put(key, value) {
    (old @state.undo).get(key) is some(change) and value == change.from
  }

  claim state.has_same_profiles(@state, old @state)

  // The tester is told if any setting is left.
  claim @state.undo.is_empty() or not result.is_empty()

  // Whatever might still write a trial's value is dealt with first.
  claim before desktop.restore(_, _) { Worker.end_tool_survivors called }

  var problems = List<Text>(), restored = List<Text>()
  undo = @state.undo
  if not undo.is_empty() {
    @end_tool_survivors() catch e {
      problems.push("What the settings tool left running can't be looked for: {e}.")
    }
  }

  for key, change in undo {
    invariant every other, saved in old @state.undo {
      _rest.has(other) or desktop.restore(other, saved) called
    }

    // No saved value is lost or altered, and a setting that stays behind has been reported.
    invariant desktop.restored_or_kept(old @state.undo, @state.undo)
    invariant every other, saved in @state.undo { (old @state.undo).get(other) == saved }
    invariant every other, _ in @state.undo { _rest.has(other) or not problems.is_empty() }

    @state.restore(key) catch e {
      if not e.is_stuck {
        problems.push("A setting isn't restored yet: {e.message}.")
        continue
      }

      // Waiting for a stuck tool again for each setting would keep the reader from starting. It may
      // only hang on this one, so the next try begins with the others.
      problems.push("The settings aren't all restored yet: the settings tool gave no answer.")
      @state.postpone(key)
      break
    }

    @needs_save = true
    restored.push("Restored {key} to {plan.describe_value(change.from)}.")
  }

  @record(restored)
  problems
}

// Saves what a restore has changed, and retries any save that failed, even a confirmed trial's.
// Returns what went wrong.
fn Worker.save_if_needed(edit self) -> List<Text> {
  if not @needs_save { return [] }
  @save(@state) catch e { return ["The trial isn't closed yet: {e.message}."] }
  @needs_save = false
  []
}

// The tool may have left something running after a read, or a write whose stet-exec was killed.
fn Worker.end_tool_survivors(self) { @tracker.end_survivors([:settings_tool]) }

// Returns what went wrong.
fn Worker.start_trusted(edit self, is_wanted: fn(PlacedProgram) -> Bool) -> List<Text> {
  claim identical(@state, old @state)
  claim every program in @trusted_programs() {
    not is_wanted(program) or @programs.list().has(program) or Programs.start(_, program) failed _
  }

  // Whatever an earlier worker trusted, its reader isn't started as a helper.
  claim every each in @programs.list() {
    (old @programs.list()).has(each) or not profile.runs_reader_of(each.program, @state.trusted)
  }

  var problems = List<Text>()
  missing = @missing_programs().filter(is_wanted)
  for at, each in missing {
    invariant every kept in old @programs.list() { @programs.list().has(kept) }
    invariant every done in missing[..at] {
      @programs.list().has(done) or Programs.start(_, done) failed _
    }

    @programs.start(each, @state.trusted) catch e {
      problems.push("{e.message}.")
      continue
    }

    if each.program.claims_speech {
      @upkeep.checked_at = none
      @streak.note_start(Clock.monotonic())
    }

    @record(["Started {each.program.name}."])
  }

  problems
}
