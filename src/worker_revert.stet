// Reverting to an earlier profile, by giving each a trial until one passes.
part of worker

fn Worker.why_no_revert(self, name: Name?) -> Text? {
  if @why_no_trial() is some(reason) { return reason }
  if @state.earlier.any(each => each.matches(name)) { return none }
  if name is some(wanted) { return "No earlier profile is named {wanted}." }
  "There's no earlier profile."
}

// It only fails if the tester goes back, or the worker is told to stop.
fn Worker.revert(edit self, name: Name?) {
  @record(["A revert begins, since you asked for one."])
  for at in 0..@state.earlier.size {
    if not @state.earlier[at].matches(name) { continue }

    @clear_the_way()
    candidate = @state.earlier[at].profile
    if @why_no_switch(candidate) is some(reason) {
      @record(["{candidate.name} can't be tried. {reason}"])
      continue
    }

    @try_earlier(at) catch :go_back(reason) {
      if @back_caller is not none { fail Interruption.go_back(reason) }
      @record([@explain(reason)])
      continue
    }

    return
  }

  @go_back("No earlier profile worked.")
}

// Undoes any try that has just failed, without starting the trusted profile.
fn Worker.clear_the_way(edit self) {
  if @trial.take() is not none { @record(@stop_for_return() + @restore_settings()) }

  // A program that has already ended is no fault of the next try's.
  while @programs.take_exit() is some(ending) { @record(["{ending}."]) }
}

fn Worker.try_earlier(edit self, at: Int) {
  candidate = @state.earlier[at].placed()
  goal = Goal {
    programs: placed.programs_in(candidate.profile.programs, candidate.folder),
    settings: history.settings_for(@state.earlier[..=at]),
    needs_fresh_reader: true,
  }

  _ = @open_trial(Trial.for_revert(candidate.profile.name), goal)
  @require_speech(candidate)
  @give_way_to_stray()

  var next = copy @state
  next.revert(at)
  @close_trial(next, subject: "Reverted to {candidate.profile.name}, which")
}
