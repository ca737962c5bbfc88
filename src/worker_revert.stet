// Reverting to an earlier profile, by giving each a trial until one passes.
part of worker

// The tester has asked for a revert, or the trusted reader has failed too often.
type Cause = asked(Name?) | failures

fn Worker.why_no_revert(self, name: Name?) -> Text? {
  if @why_no_trial() is some(reason) { return reason }
  if @state.earlier.any(each => each.matches(name)) { return none }
  if name is some(wanted) { return "No earlier profile is named {wanted}." }
  "There's no earlier profile."
}

// It only fails if the tester goes back, or the worker is told to stop.
fn Worker.revert(edit self, cause: Cause) {
  // Unless a try passes, no profile is lost, and it goes back or leaves that to its caller.
  claim Worker.try_earlier returned _ or state.has_same_profiles(@state, old @state)
  claim if succeeds { last Worker.try_earlier returned _ or Worker.go_back called }
  claim before Worker.try_earlier(_, _) { Worker.go_back never called }

  // With a name, it tries no other profile.
  claim before Worker.try_earlier(_, at) {
    if cause is :asked(some(name)) { (old @state.earlier)[at].profile.name == name }
  }

  @explain_revert(cause)
  @streak.note_revert()
  name: Name? = if cause is :asked(given) { given } else { none }
  for at in 0..@state.earlier.size {
    invariant state.has_same_profiles(@state, old @state)

    if not @state.earlier[at].matches(name) { continue }

    @clear_the_way()
    candidate = @state.earlier[at].profile
    if @why_no_switch(candidate) is some(reason) {
      @record(["{candidate.name} can't be tried. {reason}"])
      continue
    }

    @try_earlier(at) catch :go_back(reason, details) {
      if @back_caller is not none { fail Interruption.go_back(reason, details) }
      @record([@explain(reason)] + details)
      continue
    }

    return
  }

  @go_back(
    "No earlier profile worked.",
    is_repeat: cause is :failures and @streak.has_revert_failed,
  )
  @streak.note_failed_revert(wait_until: Clock.monotonic() + @config.check_after)
}

fn Worker.explain_revert(edit self, cause: Cause) {
  if cause is :asked(_) {
    return @record(["A revert begins, since you asked for one."])
  }

  warning = "{@state.trusted?.name else panic("only a trusted reader fails")} keeps failing."
  failures = @streak.failures.with_noun("failure", "failures")
  @record([warning, "A revert begins, after {failures} of its reader in a row."])
  if @streak.note_warning() { @announce([warning]) }
}

// Undoes any try that has just failed, without starting the trusted profile.
fn Worker.clear_the_way(edit self) {
  if @trial.take() is not none {
    @record(@stop_for_return() + @restore_settings() + @save_if_needed())
  }

  // A program that has already ended is no fault of the next try's.
  while @programs.take_exit() is some(exit) { @record(exit.entries()) }
}

fn Worker.try_earlier(edit self, at: Int) {
  proved require 0 <= at < @state.earlier.size and @state.undo.is_empty()
  proved require profile.has_only_true_helpers(@state.earlier[at].profile, @state.trusted)

  // It's the profile that has just passed a check which is trusted, as it was kept.
  claim before Worker.close_trial(_, next, _) {
    spec kept = (old @state.earlier)[at]
    identical(next.trusted, some(kept.profile))
      and next.folder == kept.folder
      and last Worker.check_speech(_, checked, _) returned true
      and identical(checked.profile, kept.profile)
      and checked.folder == kept.folder
  }

  // Until then, whatever is saved has all the profiles, in case the worker is killed.
  claim before Worker.save(_, saved) {
    State.revert called or state.has_same_profiles(saved, old @state)
  }

  // As in any trial, the way back is saved first, and is left if the trial fails.
  claim before Store.get(_) { Store.put never called }
  claim before Store.put(key, _) {
    last Worker.save(_, saved) returned _
      and saved.undo.get(key) is some(change)
      and desktop.was_read(key, change.from)
  }

  claim if fails { desktop.can_undo_writes(@state.undo) }
  claim if fails { state.has_same_profiles(@state, old @state) }

  candidate = @state.earlier[at].placed()
  goal = Goal {
    programs: placed.programs_in(candidate.profile.programs, candidate.folder),
    settings: history.settings_for(@state.earlier[..=at]),
    needs_fresh_reader: true,
  }

  _ = @open_trial(Trial.for_revert(candidate.profile.name), goal)
  @require_speech(candidate)
  @require_no_stray()

  var next = copy @state
  next.revert(at)
  @close_trial(next, subject: "Reverted to {candidate.profile.name}, which")
}
