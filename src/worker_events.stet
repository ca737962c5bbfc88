// Waiting for the next event, and answering the tester's commands.
part of worker

// Something that ends whatever the worker was doing. `details` follow the reason in the log, and
// aren't spoken or sent to a command.
type Interruption =
  | go_back(reason: Text, details: List<Text>)
  | switch(Profile)
  | revert(Cause)
  | stop

// Waits for one event and handles it, or returns by the deadline.
fn Worker.wait(edit self, deadline: MonotonicTime, wants_phrase: Bool = false) {
  claim if is_confirmed(@trial) { is_confirmed(old @trial) or Trial.confirm returned true }
  claim if is_confirmed(old @trial) { is_confirmed(@trial) and Trial.confirm never returned true }
  claim identical(@state, old @state)
  claim if fails Interruption.switch(candidate) {
    @state.undo.is_empty() and profile.has_only_true_helpers(candidate, @state.trusted)
  }

  confirm_by = @trial?.deadline() else MonotonicTime.distant_future()
  if Clock.monotonic() >= confirm_by {
    fail Interruption.go_back("it wasn't confirmed in time", [])
  }

  if Clock.monotonic() >= @next_stray_search { return @give_way_to_stray() }

  wake_at = min(min(deadline, confirm_by), @next_stray_search)
  (signal, accepted, _, _, _) = tasks.race(
    () => @signals.next(),
    () => listener.next_client(),
    () => @programs.wait_for_exit(),
    () => if wants_phrase { relay.wait_for_phrase() } else { _ = tasks.sleep(forever) },
    () => tasks.sleep(wake_at - Clock.monotonic()),
  )

  had_trusted_reader = @trial is none and @has_trusted_reader()
  if had_trusted_reader { @streak.note_running(Clock.monotonic(), Ear.spoke_at()) }

  if signal is some(:term | :int) { fail Interruption.stop }
  if take accepted is :ok(caller) { @serve_caller(caller) }
  while @programs.take_exit() is some(exit) {
    if @trial is not none { fail Interruption.go_back(exit.ending, exit.printed) }
    @report(["{exit.ending}."], details: exit.printed)
  }

  if had_trusted_reader and not @programs.has_reader() and @is_alone() { @count_failure() }
}

const stray_search_interval = 3s

// Nothing can keep the desktop from starting a reader later, so ours stops when that's noticed.
fn Worker.give_way_to_stray(edit self) {
  claim identical(@state, old @state) and identical(@trial, old @trial)

  found = {
    // What a program has just left behind mustn't be taken for a reader from elsewhere.
    @programs.end_survivors()
    @programs.find_stray()
  } catch e {
    @report(["Other readers can't be looked for: {e}."])
    none
  }

  @next_stray_search = Clock.monotonic() + stray_search_interval
  stray = found else return
  if not @programs.has_reader() { return }
  if @trial is not none { fail Interruption.go_back(stray.describe(), []) }
  @record(["{stray.describe()}."])
  @report(@stop_programs(each => each.program.claims_speech))
}

fn Worker.serve_caller(edit self, take caller: net.Conn) {
  // Whatever changes something takes a request for just that, which `receive` let in.
  claim if fails Interruption.switch(candidate) {
    last control.receive returned some(:switch(asked)) and identical(asked, candidate)
  }

  claim if fails Interruption.revert(cause) {
    last control.receive returned some(:revert(name)) and cause == :asked(name)
  }

  claim if fails Interruption.go_back(_, _) { control.receive returned some(:back) }
  claim before Trial.confirm(_, sent_at, at) {
    last control.receive returned some(:confirm(given))
      and sent_at == given
      and last Clock.monotonic returned now
      and at == now
  }

  request = control.receive(caller) else return
  match request {
    :status => control.answer(caller, true, @status())
    :plan(candidate) => {
      // Reading the settings takes time, which would also delay a trial's deadline.
      if @why_no_switch(candidate) is some(reason) {
        return control.answer(caller, false, [reason])
      }

      planned = @plan_for(@goal_for(placed.here(candidate))) catch e {
        return control.answer(caller, false, [e.message])
      }

      control.answer(caller, true, planned.steps())
    }
    :switch(candidate) => {
      if @why_no_switch(candidate) is some(reason) {
        return control.answer(caller, false, [reason])
      }

      @trial_caller = caller
      fail Interruption.switch(candidate)
    }
    :confirm(sent_at) => {
      edit trial = @trial else return control.answer(caller, false, ["No profile is on trial."])
      now = Clock.monotonic()
      if not trial.confirm(sent_at, now) {
        return control.answer(caller, false, ["That doesn't count now.", trial.describe(now)])
      }

      @trial_caller = caller
    }
    :back => {
      @back_caller = caller
      fail Interruption.go_back("you asked to go back", [])
    }
    :revert(name) => {
      if @why_no_revert(name) is some(reason) { return control.answer(caller, false, [reason]) }
      @trial_caller = caller
      fail Interruption.revert(:asked(name))
    }
  }
}

fn Worker.why_no_trial(self) -> Text? {
  if @trial is some(trial) {
    if trial.stage is :reverting {
      return "A revert is trying {trial.name}. Wait or go back first."
    }

    return "{trial.name} is on trial. Confirm it or go back first."
  }

  if not @state.undo.is_empty() { return "The last trial's settings aren't all restored yet." }
  none
}

fn Worker.why_no_switch(self, candidate: Profile) -> Text? {
  if @why_no_trial() is some(reason) { return reason }
  "{try known_readers.unmarked_reader(candidate, @state.trusted, @config.other_readers)}."
}

fn Worker.status(self) -> List<Text> {
  names = @programs.list().map(each => copy each.program.name)
  var lines: List<Text> = ["Trusted profile: {@state.trusted?.name else "none yet"}."]
  if not @state.earlier.is_empty() {
    earlier = @state.earlier.map(each => copy each.profile.name)
    lines.push("Earlier profiles: {earlier.join(", ")}.")
  }

  if @trial is some(trial) {
    lines.push(trial.describe(Clock.monotonic()))
  } else {
    lines += @missing_programs().map(each => "{each.program.name} should be running, and isn't.")
    lines += @state.undo.map((key, _) => "{key} isn't restored yet.")
  }

  lines.push("Running: {if names.is_empty() { "nothing" } else { names.join(", ") }}.")
  lines.push("Log: {@config.folder.log().display()}")
  lines
}
