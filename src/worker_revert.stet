// Reverting to an earlier profile, by giving each a trial until one passes.
part of worker

// The tester has asked for a revert, or the trusted reader has failed too often.
type Cause = asked(Name?) | failures

fn Worker.why_no_revert(self, name: Name?) -> Text? {
  if @why_no_trial() is some(reason) { return reason }
  if @state.earlier.any(each => each.matches(name)) { return none }
  if name is some(wanted) { return "No earlier profile is named {wanted}." }
  "There's no earlier profile."
}

// It only fails if the tester goes back, or the worker is told to stop.
fn Worker.revert(edit self, cause: Cause) {
  @explain_revert(cause)
  @streak.note_revert()
  name: Name? = if cause is :asked(given) { given } else { none }
  for at in 0..@state.earlier.size {
    if not @state.earlier[at].matches(name) { continue }

    @clear_the_way()
    candidate = @state.earlier[at].profile
    if @why_no_switch(candidate) is some(reason) {
      @record(["{candidate.name} can't be tried. {reason}"])
      continue
    }

    @try_earlier(at) catch :go_back(reason) {
      if @back_caller is not none { fail Interruption.go_back(reason) }
      @record([@explain(reason)])
      continue
    }

    return
  }

  @go_back(
    "No earlier profile worked.",
    is_repeat: cause is :failures and @streak.has_revert_failed,
  )
  @streak.note_failed_revert(wait_until: Clock.monotonic() + @config.check_after)
}

fn Worker.explain_revert(edit self, cause: Cause) {
  if cause is :asked(_) {
    return @record(["A revert begins, since you asked for one."])
  }

  warning = "{@state.trusted?.name else panic("only a trusted reader fails")} keeps failing."
  failures = @streak.failures.with_noun("failure", "failures")
  @record([warning, "A revert begins, after {failures} of its reader in a row."])
  if @streak.note_warning() { @announce([warning]) }
}

// Undoes any try that has just failed, without starting the trusted profile.
fn Worker.clear_the_way(edit self) {
  if @trial.take() is not none { @record(@stop_for_return() + @restore_settings()) }

  // A program that has already ended is no fault of the next try's.
  while @programs.take_exit() is some(ending) { @record(["{ending}."]) }
}

fn Worker.try_earlier(edit self, at: Int) {
  candidate = @state.earlier[at].placed()
  goal = Goal {
    programs: placed.programs_in(candidate.profile.programs, candidate.folder),
    settings: history.settings_for(@state.earlier[..=at]),
    needs_fresh_reader: true,
  }

  _ = @open_trial(Trial.for_revert(candidate.profile.name), goal)
  @require_speech(candidate)
  @give_way_to_stray()

  var next = copy @state
  next.revert(at)
  @close_trial(next, subject: "Reverted to {candidate.profile.name}, which")
}
