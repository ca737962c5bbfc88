// Waiting for the next event, and acting on it. That differs during a trial and between trials, so
// each has its own function to watch, and its own to answer the tester's commands.
part of worker

// Something that ends whatever the worker was doing. `details` follow the reason in the log, and
// aren't spoken or sent to a command.
type Interruption = go_back(reason: Text, details: List<Text>) | stop

// A reason to leave the trusted profile, which can only come up between trials.
type Departure = switch(Profile) | revert(Cause)

// Waits until the deadline at most, or until there may be something to do, and returns any command
// that has come. It fails if the worker is told to stop.
fn Worker.wait(self, deadline: MonotonicTime, wants_phrase: Bool) -> net.Conn? {
  wake_at = min(deadline, @next_stray_search)
  (signal, accepted, _, _, _) = tasks.race(
    () => @signals.next(),
    () => listener.next_client(),
    () => @programs.wait_for_exit(),
    () => if wants_phrase { relay.wait_for_phrase() } else { _ = tasks.sleep(forever) },
    () => tasks.sleep(wake_at - Clock.monotonic()),
  )

  if signal is some(:term | :int) { fail Interruption.stop }
  if take accepted is :ok(caller) { caller } else { none }
}

// Deals with one event during a trial, or returns by the deadline. A missed confirmation, a stray
// reader or a program's exit ends the trial.
fn Worker.watch_trial(edit self, deadline: MonotonicTime, wants_phrase: Bool = false) {
  claim if is_confirmed(@trial) { is_confirmed(old @trial) or Trial.confirm returned true }
  claim if is_confirmed(old @trial) { is_confirmed(@trial) and Trial.confirm never returned true }
  claim identical(@state, old @state)

  confirm_by = @trial?.deadline() else MonotonicTime.distant_future()
  if Clock.monotonic() >= confirm_by {
    fail Interruption.go_back("it wasn't confirmed in time", [])
  }

  if Clock.monotonic() >= @next_stray_search { return @require_no_stray() }

  if take @wait(min(deadline, confirm_by), wants_phrase) is some(caller) {
    @serve_during_trial(caller)
  }

  if @programs.take_exit() is some(exit) { fail Interruption.go_back(exit.ending, exit.printed) }
}

// Deals with one event between trials, or returns by the deadline. It gives way to a stray reader,
// reports each program's exit, and counts the trusted reader's as a failure.
fn Worker.watch_trusted(edit self, deadline: MonotonicTime, wants_phrase: Bool = false) {
  claim identical(@state, old @state) and identical(@trial, old @trial)
  claim if fails Departure.switch(candidate) {
    @state.undo.is_empty() and profile.has_only_true_helpers(candidate, @state.trusted)
  }

  if Clock.monotonic() >= @next_stray_search { return @give_way_to_stray() }

  accepted = @wait(deadline, wants_phrase)
  had_reader = @has_trusted_reader()
  if had_reader { @streak.note_running(Clock.monotonic(), Ear.spoke_at()) }
  if take accepted is some(caller) { @serve_between_trials(caller) }
  while @programs.take_exit() is some(exit) { @report(["{exit.ending}."], details: exit.printed) }

  if had_reader and not @programs.has_reader() and @is_alone() { @count_failure() }
}

const stray_search_interval = 3s

// Returns a reader that's running beside the worker's own. Nothing can keep the desktop from
// starting one later, so this is repeated.
fn Worker.search_for_stray(edit self) -> Stray? {
  claim identical(@state, old @state) and identical(@trial, old @trial)

  found = {
    // A program's survivor mustn't be taken for a reader from elsewhere.
    @programs.end_survivors()
    @programs.find_stray()
  } catch e {
    @report(["Other readers can't be looked for: {e}."])
    none
  }

  @next_stray_search = Clock.monotonic() + stray_search_interval
  if @programs.has_reader() { found } else { none }
}

fn Worker.require_no_stray(edit self) {
  if @search_for_stray() is some(stray) { fail Interruption.go_back(stray.describe(), []) }
}

fn Worker.give_way_to_stray(edit self) {
  claim identical(@state, old @state) and identical(@trial, old @trial)

  stray = @search_for_stray() else return
  @record(["{stray.describe()}."])
  @report(@stop_programs(each => each.program.claims_speech))
}

fn Worker.serve_during_trial(edit self, take caller: net.Conn) {
  // Whatever changes something takes a request for just that, which `receive` let in.
  claim if fails Interruption.go_back(_, _) { control.receive returned some(:back) }
  claim before Trial.confirm(_, sent_at, at) {
    last control.receive returned some(:confirm(given))
      and sent_at == given
      and last Clock.monotonic returned now
      and at == now
  }

  request = control.receive(caller) else return
  edit trial = @trial else panic("a trial is under way")
  match request {
    :status => control.answer(caller, true, @status())
    // Even a plan reads the settings, which takes time and would delay the trial's deadline.
    :plan(_) | :switch(_) | :revert(_) => control.answer(caller, false, [trial.why_no_other()])
    :confirm(sent_at) => {
      now = Clock.monotonic()
      if not trial.confirm(sent_at, now) {
        return control.answer(caller, false, ["That doesn't count now.", trial.describe(now)])
      }

      @trial_caller = caller
    }
    :back => fail @take_back_request(caller)
  }
}

fn Worker.serve_between_trials(edit self, take caller: net.Conn) {
  // Whatever changes something takes a request for just that, which `receive` let in.
  claim if fails Departure.switch(candidate) {
    last control.receive returned some(:switch(asked)) and identical(asked, candidate)
  }

  claim if fails Departure.revert(cause) {
    last control.receive returned some(:revert(name)) and cause == :asked(name)
  }

  claim if fails Interruption.go_back(_, _) { control.receive returned some(:back) }

  request = control.receive(caller) else return
  match request {
    :status => control.answer(caller, true, @status())
    :plan(candidate) => {
      if @why_no_switch(candidate) is some(reason) {
        return control.answer(caller, false, [reason])
      }

      planned = @plan_for(@goal_for(placed.here(candidate))) catch e {
        return control.answer(caller, false, [e.message])
      }

      control.answer(caller, true, planned.steps())
    }
    :switch(candidate) => {
      if @why_no_switch(candidate) is some(reason) {
        return control.answer(caller, false, [reason])
      }

      @trial_caller = caller
      fail Departure.switch(candidate)
    }
    :confirm(_) => control.answer(caller, false, ["No profile is on trial."])
    :back => fail @take_back_request(caller)
    :revert(name) => {
      if @why_no_revert(name) is some(reason) { return control.answer(caller, false, [reason]) }
      @trial_caller = caller
      fail Departure.revert(:asked(name))
    }
  }
}

fn Worker.take_back_request(edit self, take caller: net.Conn) -> Interruption {
  @back_caller = caller
  :go_back("you asked to go back", [])
}

// This is only asked between trials.
fn Worker.why_no_trial(self) -> Text? {
  if @state.undo.is_empty() { none } else { "The last trial's settings aren't all restored yet." }
}

fn Worker.why_no_switch(self, candidate: Profile) -> Text? {
  if @why_no_trial() is some(reason) { return reason }
  "{try known_readers.unmarked_reader(candidate, @state.trusted, @config.other_readers)}."
}

fn Worker.status(self) -> List<Text> {
  names = @programs.list().map(each => copy each.program.name)
  var lines: List<Text> = ["Trusted profile: {@state.trusted?.name else "none yet"}."]
  if not @state.earlier.is_empty() {
    earlier = @state.earlier.map(each => copy each.profile.name)
    lines.push("Earlier profiles: {earlier.join(", ")}.")
  }

  if @trial is some(trial) {
    lines.push(trial.describe(Clock.monotonic()))
  } else {
    lines += @missing_programs().map(each => "{each.program.name} should be running, and isn't.")
    lines += @state.undo.map((key, _) => "{key} isn't restored yet.")
  }

  lines.push("Running: {if names.is_empty() { "nothing" } else { names.join(", ") }}.")
  lines.push("Log: {@config.folder.log().display()}")
  lines
}
