// A trial, from the first change to the moment that its profile is trusted.
part of worker

fn is_confirmed(trial: Trial?) -> Bool { trial is some(current) and current.stage is :confirmed }

fn Worker.run_trial(edit self, candidate: PlacedProfile) {
  // A new trial never overwrites the way back from the last one, or has a reader as a helper.
  proved require @state.undo.is_empty()
  proved require profile.has_only_true_helpers(candidate.profile, @state.trusted)

  claim before Worker.trust(_, trusted) {
    identical(trusted, candidate)
      and Trial.confirm returned true
      and last Worker.check_speech(_, checked, _) returned true
      and identical(checked, candidate)
  }

  // The question follows a speech check, and another follows the answer.
  claim before Trial.ask(_, _, _) { last Worker.check_speech(_, _, _) returned true }
  claim before Worker.trust(_, _) {
    after Trial.confirm(_, _, _) returned true { Check.begin called }
  }

  // A setting is only written once the value that the desktop had for it has been saved.
  claim before Store.get(_) { Store.put never called }
  claim before Store.put(key, _) {
    last Worker.save(_, saved) returned _
      and saved.undo.get(key) is some(change)
      and desktop.was_read(key, change.from)
  }

  // However the trial fails, it leaves the way back for all that it wrote.
  claim if fails { desktop.can_undo_writes(@state.undo) }

  steps = @open_trial(Trial.new(candidate.profile.name), @goal_for(candidate))

  // Nothing below writes a setting or changes the undo. Saying so keeps the proof quick.
  prove desktop.can_undo_writes(@state.undo)

  @require_speech(candidate)
  @ask_to_confirm(steps)
  @await_confirmation(candidate)

  // The question didn't come through the reader, which may have frozen since its last check.
  prove desktop.can_undo_writes(@state.undo)
  @require_speech(candidate)
  @require_no_stray()
  @trust(candidate)
}

// What a trial puts in place.
data Goal { programs: List<PlacedProgram>, settings: Settings, needs_fresh_reader: Bool = false }

fn Worker.goal_for(self, candidate: PlacedProfile) -> Goal {
  Goal {
    programs: placed.programs_in(candidate.profile.programs, candidate.folder),
    settings: plan.wanted_settings(@state.originals, candidate.profile),
  }
}

fn Worker.plan_for(self, goal: Goal) -> Plan {
  // These are left alone if they're running already.
  reusable =
    goal.programs.filter(each => not (goal.needs_fresh_reader and each.program.claims_speech))
  stop = plan.to_stop(@programs.list(), reusable)
  Plan {
    stop,
    changes: desktop.survey(goal.settings),
    start: plan.to_start(@programs.list().filter(each => reusable.has(each)), goal.programs),
  }
}

// Begins a trial, and returns the steps that it took.
fn Worker.open_trial(edit self, take trial: Trial, goal: Goal) -> List<Text> {
  proved require @state.undo.is_empty()
  claim desktop.can_undo_writes(@state.undo) and state.has_same_profiles(@state, old @state)

  listener.check_now()
  @record(["The trial of {trial.name} begins."])
  @trial = trial

  // These are for old programs that had ended already. Logging them mustn't prolong the silence.
  var endings = List<Text>()
  steps = @switch_to(goal, edit endings) catch e {
    reason = match e {
      desktop.SettingError(failure) => failure.message
      programs.ProgramError(failure) => failure.message
      SaveError(failure) => failure.message
    }

    fail Interruption.go_back(reason, endings)
  }

  @record(endings)
  steps
}

// Returns the steps that it took.
fn Worker.switch_to(edit self, goal: Goal, edit endings: List<Text>) -> List<Text> {
  proved require @state.undo.is_empty()
  claim before desktop.apply(changes) {
    last Worker.save(_, saved) returned _ and identical(saved.undo, changes)
  }

  claim desktop.can_undo_writes(@state.undo)

  // The settings are put in place after the old programs have ended, and before the new ones start.
  claim before Programs.stop(_, _) { desktop.apply never called }
  claim before Programs.start(_, _) { desktop.apply returned _ }
  claim if succeeds { desktop.apply returned _ }

  planned = @plan_for(goal)
  steps = planned.steps()
  @record(steps)

  // The way back is on the disk before anything changes, in case the worker is killed.
  @state.begin_trial(planned.changes)
  @needs_save = true
  @save(@state)

  for program in reverse planned.stop {
    if @programs.stop(program) is some(exit) { endings += exit.entries() }
  }

  desktop.apply(planned.changes)
  for program in planned.start { @programs.start(program, @state.trusted) }

  steps
}

data SaveError { message: Text }

fn Worker.save(self, saved: State) {
  claim if succeeds {
    any State.save(written, _) returned _ { identical(written, saved) }
  }

  tasks.limit_waits(5s, () => saved.save(@config.folder.state())) catch e {
    fail SaveError { message: "the state can't be saved: {e}" }
  }
}

// Returns whether a new test phrase got from the profile's reader to the speech service. Meanwhile,
// `watch` deals with other events, until the phrase is heard or the time that it's given.
fn Worker.check_speech<E>(
  edit self,
  checked: PlacedProfile,
  watch: fn(edit Worker, MonotonicTime) fails E,
) -> Bool {
  claim if succeeds and result { Check.begin called and last Check.advance returned :heard(_) }

  var check = Check.begin(checked, @config.speech_within)
  subject = "\"{check.phrase}\" from {checked.profile.reader().name}"
  while @programs.has_reader() {
    match check.advance() {
      :waiting(until) => watch(edit self, until)
      :heard(id) => {
        @record(["Heard {subject}. The speech service queued it as message {id}."])
        return true
      }
      :silent => {
        limit = @config.speech_within
        @record(["Didn't hear {subject} in {limit}. Its say command {check.asker_outcome}."])
        return false
      }
    }
  }

  false
}

fn Worker.require_speech(edit self, candidate: PlacedProfile) {
  claim if is_confirmed(@trial) { is_confirmed(old @trial) or Trial.confirm returned true }
  claim if is_confirmed(old @trial) { is_confirmed(@trial) and Trial.confirm never returned true }
  claim identical(@state, old @state)

  has_passed =
    @check_speech(candidate, (edit worker, until) => worker.watch_trial(until, wants_phrase: true))
  if not has_passed { fail Interruption.go_back("it was silent", []) }
}

fn Worker.ask_to_confirm(edit self, steps: [Text]) {
  // The question counts as asked once the worker has tried to speak it, and before it's printed.
  claim before Process.read_clock(_) { Service.announce called and control.answer never called }

  claim before Trial.ask(_, asked_at, _) {
    last Process.read_clock returned now and asked_at == now
  }

  name = copy (@trial?.name else panic("a trial is under way"))
  limit = @config.confirm_within
  question = "Keep {name}? Confirm within {limit.seconds().with_noun("second", "seconds")}."
  deadline = Clock.monotonic() + limit
  @tell([question])
  if edit @trial is some(trial) { trial.ask(uptime(), deadline) }

  // However coarse the clock is, an answer to the printed question gets a later reading.
  _ = tasks.sleep(1ms)
  if @trial_caller.take() is some(caller) { control.answer(caller, true, steps + [question]) }
}

// Checks again whenever the reader has been quiet, so a freeze needn't last until the deadline.
fn Worker.await_confirmation(edit self, candidate: PlacedProfile) {
  claim if succeeds { is_confirmed(old @trial) or Trial.confirm returned true }
  claim if succeeds { is_confirmed(@trial) }
  claim identical(@state, old @state)

  while not is_confirmed(@trial) {
    // Waiting can only leave the trial confirmed by accepting a confirmation.
    invariant if is_confirmed(@trial) { is_confirmed(old @trial) or Trial.confirm returned true }

    next_check = Ear.spoke_at() + @config.speech_within
    if Clock.monotonic() >= next_check {
      @require_speech(candidate)
    } else {
      @watch_trial(next_check)
    }
  }

  @record(["The tester confirmed {candidate.profile.name}."])
}

// Returns false if the state's file has something else, or can't be read.
fn Worker.is_state_on_disk(self) -> Bool {
  file = @config.folder.state()
  found = tasks.limit_waits(5s, () => cores.without_blocking(() => state.load(file))) catch _ {
    return false
  }

  found == @state
}

fn Worker.trust(edit self, candidate: PlacedProfile) {
  claim before State.trust(_, trusted, _) { identical(trusted, candidate) }
  claim if fails {
    identical(@state, old @state) and last Worker.is_state_on_disk returned true
  }

  var next = copy @state
  next.trust(candidate, default_folder: @starting_folder)
  @close_trial(next, subject: candidate.profile.name)
}

// Ends a trial that has passed. `subject` begins the sentence that says so.
//
// If this can't be saved, the trial fails, since a restart would undo it. But a save that fails may
// have replaced the file all the same. Going back then could leave the new profile trusted after a
// restart, with the old one's settings, so the profile stays and the save is tried again later.
fn Worker.close_trial(edit self, take next: State, subject: Str) {
  claim identical(@state, if succeeds { old next } else { old @state })

  var news = "{subject} is now trusted.", is_saved = true
  @save(next) catch e {
    if @is_state_on_disk() { fail Interruption.go_back(e.message, []) }
    news = "{subject} is trusted for now, but a restart may undo that: {e.message}."
    is_saved = false
  }

  @state = next
  @needs_save = not is_saved
  @trial = none
  @upkeep = Upkeep { checked_at: Clock.monotonic() }
  @streak.note_all_well()

  @tell([news])
  if @trial_caller.take() is some(caller) { control.answer(caller, is_saved, [news]) }
}
