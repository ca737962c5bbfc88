// Keeps the trusted profile working between trials.
part of worker

// The reader has a pace of its own, so that a broken helper or setting never delays its restart.
type Upkeep {
  reader_pace: Pace = Pace.new(5s),
  repair_pace: Pace = Pace.new(1m),
  // This is none from when the reader starts until it has been checked.
  checked_at: MonotonicTime? = none,
  // The problems that the tester has been told of since all was last well.
  reported: Set<Text> = Set(),
}

type Chore = start_reader | repair | check

// Returns when it's time to leave the trusted profile.
fn Worker.guard_trusted(edit self) -> Departure {
  claim if succeeds and result is :switch(candidate) {
    @state.undo.is_empty() and profile.has_only_true_helpers(candidate, @state.trusted)
  }

  loop {
    @do_next_chore() catch Departure(departure) { return departure }
  }
}

fn Worker.do_next_chore(edit self) {
  chore = Chore.all.min_by(each => @due(each)) else panic("there are chores")
  if Clock.monotonic() < @due(chore) { return @watch_trusted(@due(chore)) }

  match chore {
    :start_reader => {
      // This comes first, since a reader that blocks the start may have gone just after it.
      was_alone = @is_alone()
      @report(@put_programs_right(readers: true))
      @upkeep.reader_pace.note_attempt(Clock.monotonic())
      if was_alone and not @programs.has_reader() { @count_failure() }
    }
    :repair => {
      @report(@restore_settings() + @save_if_needed() + @put_programs_right(readers: false))
      @upkeep.repair_pace.note_attempt(Clock.monotonic())
    }
    :check => @check_trusted()
  }
}

// Deals with either the readers or the helpers. One of a trial's may have resisted being stopped.
fn Worker.put_programs_right(edit self, readers: Bool) -> List<Text> {
  extras = @extra_programs().filter(each => each.program.claims_speech == readers)
  @stop_programs(program => extras.has(program))
    + @start_trusted(each => each.program.claims_speech == readers)
}

fn Worker.due(self, chore: Chore) -> MonotonicTime {
  not_needed = MonotonicTime.distant_future()
  is_reader_wrong = @wrong_programs().any(each => each.program.claims_speech)
  match chore {
    :start_reader => if is_reader_wrong { @upkeep.reader_pace.not_before } else { not_needed }
    :repair => if @needs_repair() { @upkeep.repair_pace.not_before } else { not_needed }
    :check => {
      if is_reader_wrong or @state.trusted is none { return not_needed }
      checked_at = @upkeep.checked_at else return MonotonicTime.distant_past()
      max(checked_at, Ear.spoke_at()) + @config.check_after
    }
  }
}

// Returns the programs that are running, and aren't the trusted profile's.
fn Worker.extra_programs(self) -> List<PlacedProgram> {
  plan.to_stop(@programs.list(), @trusted_programs())
}

fn Worker.wrong_programs(self) -> List<PlacedProgram> { @missing_programs() + @extra_programs() }

fn Worker.needs_repair(self) -> Bool {
  @needs_save
    or not @state.undo.is_empty()
    or @wrong_programs().any(each => not each.program.claims_speech)
}

// A trusted reader that says anything at all is left alone. It may just be unable to take the
// request, as at a locked screen, and a restart would cut the tester off.
fn Worker.check_trusted(edit self) {
  trusted = copy (@state.trusted else panic("a check is only due for a trusted profile"))
  began = Clock.monotonic()
  checked = PlacedProfile { profile: trusted, folder: @trusted_folder() }
  has_passed =
    @check_speech(checked, (edit worker, until) => worker.watch_trusted(until, wants_phrase: true))
  has_spoken = has_passed or Ear.spoke_at() > began

  // A reader that has ended meanwhile isn't well, whatever it said. That's been reported already.
  if not @programs.has_reader() { return }

  if has_spoken {
    @upkeep.checked_at = Clock.monotonic()
    if not @needs_repair() { @upkeep.reported.clear() }
  } else {
    problems = @stop_programs(each => each.program.claims_speech)
    @report(["{trusted.reader().name} went silent, and is being restarted."] + problems)
    if @is_alone() { @count_failure() }
  }
}

fn Worker.has_trusted_reader(self) -> Bool {
  @programs.has_reader() and not @wrong_programs().any(each => each.program.claims_speech)
}

// Returns true if no other reader is running, which could be what makes the trusted one fail.
fn Worker.is_alone(self) -> Bool {
  (@programs.find_stray() catch _ { return false }) is none
}

fn Worker.count_failure(edit self) {
  is_due = @streak.note_failure(Clock.monotonic())
  if is_due and @why_no_revert(none) is none { fail Departure.revert(:failures) }
}

// Tells the tester of each problem once, however often it recurs.
fn Worker.report(edit self, problems: [Text], details: [Text] = []) {
  news = problems.filter(problem => not @upkeep.reported.has(problem))
  @upkeep.reported.extend(news)
  if not news.is_empty() { @tell(news, details) }
}
