// Starts and stops the programs of a profile. No other module does.
import exec
import tasks
import ./capture { Capture }
import ./known_readers
import ./placed { PlacedProgram }
import ./privacy { Privacy }
import ./profile { Name, Profile }
import ./run_id { RunId }
import ./strays { Stray }
import ./survivors { Source, Tracker }
import ./tail { Tail }

// How long a program has between SIGTERM and SIGKILL. A frozen reader costs this much silence.
const grace = 2s

pub data Launch {
  // A reader finds the relay at this address, and takes it for the speech service.
  relay_address: Text,
  // The names of the readers that the desktop might start by itself.
  other_readers: List<Text>,
  // How many of the last lines to keep from each program's standard error.
  error_lines: Int,
}

type Running { placed: PlacedProgram, child: exec.Child, run: RunId }

pub type Programs {
  launch: Launch,
  tracker: read Tracker,
  // A program stays here until it has been seen to end.
  running: List<Running> = [],
  // These runs have ended, but what they started may not have yet.
  killed_runs: List<RunId> = [],
  run_count: Int = 0,
}
  claim @running.count(each => each.placed.program.claims_speech) <= 1
  // A reader that the worker knows by name can't get past that count as a helper.
  claim every each in @running {
    each.placed.program.claims_speech
      or not known_readers.has_reader_name(each.placed.program, @launch.other_readers)
  }

pub data ProgramError { message: Text }

// How a program ended by itself.
pub data Exit {
  ending: Text,
  // The log's entries for the last lines that the program wrote to standard error.
  printed: List<Text>,
}

pub fn Exit.entries(self) -> List<Text> { ["{@ending}."] + @printed }

pub fn Programs.new(launch: Launch, tracker: Tracker) -> Programs { Programs { launch, tracker } }

pub fn Programs.list(self) -> List<PlacedProgram> { @running.map(each => each.placed) }

pub fn Programs.has_reader(self) -> Bool { @running.any(each => each.placed.program.claims_speech) }

pub fn Programs.start(edit self, wanted: PlacedProgram, trusted: Profile?) {
  // A reader is only started once the last one has ended, and no other was found.
  claim before exec.start(_, _) {
    if wanted.program.claims_speech {
      (every each in old @running { not each.placed.program.claims_speech })
        and last Programs.end_survivors returned _
        and last strays.find returned none
    }
  }

  // All that a program starts ends with it, and holds the lock until then.
  claim before exec.start(_, given) { given.group is :tree(_) and given.extra_fds.size == 1 }
  claim @list() == if succeeds { old @list() + [wanted] } else { old @list() }

  program = wanted.program
  @run_count += 1
  run = RunId { number: @run_count }
  var options = exec.Start {
    ..@tracker.marked_start(:program(run)),
    folder: placed.place_to_start(wanted.folder),
    output: :discard,
    error: if @launch.error_lines > 0 { :pipe } else { :discard },
    // A reader may be a script, or leave helpers behind that go on speaking. They end with it.
    group: :tree(0s),
  }

  if program.claims_speech {
    @check_speech_is_free(program.name)
    options.env.push(exec.Variable { name: "SPEECHD_ADDRESS", value: @launch.relay_address })
  } else if known_readers.is_reader(program, trusted, @launch.other_readers) {
    // A profile may have become trusted before the worker knew that this is a reader.
    fail cannot_start(program.name, "it's a screen reader, and doesn't have \"claims_speech\"")
  }

  Privacy.watch(run)  // This comes before the start, since a reader may speak at once.
  command = exec.any_program(program.command[0], program.command[1..])
  reason: Text = match exec.start(command, options) {
    :started(child) => {
      Capture.add(run, Exec.stream(child, :error), Exec.pid(child), Tail.new(@launch.error_lines))
      return @running.push(Running { placed: wanted, child, run })
    }
    :not_runnable => "it isn't a program"
    :failed(cause) => "{cause}"
  }

  Privacy.forget(run)
  fail cannot_start(program.name, reason)
}

fn cannot_start(name: Name, reason: Str) -> ProgramError {
  ProgramError { message: "{name} can't start: {reason}" }
}

fn Programs.check_speech_is_free(edit self, name: Name) {
  if @has_reader() { fail cannot_start(name, "the last reader hasn't ended") }
  @end_survivors() catch e { fail cannot_start(name, "{e}") }
  found = @find_stray() catch e { fail cannot_start(name, "{e}") }
  if found is some(stray) { fail cannot_start(name, stray.describe()) }
}

// A program's stet-exec ends all that it started, unless that's killed itself. The program then
// seems to have been killed by SIGKILL.
pub fn Programs.end_survivors(edit self) {
  var runs = copy @killed_runs
  for each in @running {
    if Exec.has_ended(each.child) { runs.push(each.run) }
  }

  if not runs.is_empty() { @tracker.end_survivors(runs.map(run => Source.program(run))) }
  @killed_runs.clear()
}

// If that fails, it's tried again before any reader starts.
fn Programs.clean_up_after(edit self, ended: Running, outcome: exec.StopResult) {
  if outcome is not :killed(9) | :gone { return }
  @killed_runs.push(ended.run)
  @end_survivors() catch _ { return }
}

// A helper may be a script that starts a reader, which its name doesn't show.
pub fn Programs.find_stray(self) -> Stray? {
  var helpers = List<Int>()
  for each in @running {
    if not each.placed.program.claims_speech { helpers.push(Exec.pid(each.child)) }
  }

  strays.find(@launch.other_readers, helpers)
}

// Stops the program if it's running, and kills it if it doesn't respond. Returns its exit if it
// had already ended by itself.
pub fn Programs.stop(edit self, unwanted: PlacedProgram) -> Exit? {
  claim if not identical(@list(), old @list()) {
    last exec.stop returned ending and ending is not :timed_out
  }

  // It's that program which is stopped, and no other is forgotten.
  claim before exec.stop(child, _, _) {
    any each in old @running { each.placed == unwanted and identical(each.child, child) }
  }

  claim every other in old @list() { other == unwanted or @list().has(other) }

  at = @running.find_where(each => each.placed == unwanted) else return none
  had_ended = Exec.has_ended(@running[at].child)
  outcome = exec.stop(@running[at].child, :term, grace)
  if outcome is :timed_out {
    fail ProgramError { message: "{unwanted.program.name} can't be stopped" }
  }

  ended = @running.remove(at)
  @clean_up_after(ended, outcome)
  if had_ended { return ended.into_exit(outcome) }
  _ = Capture.remove(ended.run)
  Privacy.forget(ended.run)
  none
}

// Waits until a program has ended by itself, or the task is canceled.
pub fn Programs.wait_for_exit(self) {
  if @running.is_empty() { _ = tasks.sleep(forever) }
  tasks.each_index(@running.size, at => {
    _ = Exec.wait_without_reaping(@running[at].child)
    tasks.cancel_siblings()
  })
}

// Forgets one program that has ended by itself, and says how it did.
pub fn Programs.take_exit(edit self) -> Exit? {
  claim identical(@list(), old @list()) or Exec.has_ended returned true
  claim every each in old @running {
    @list().has(each.placed)
      or any Exec.has_ended(child) returned true { identical(child, each.child) }
  }

  at = try @running.find_where(each => Exec.has_ended(each.child))
  ended = @running.remove(at)
  outcome = exec.wait_for_end(ended.child)
  @clean_up_after(ended, outcome)
  ended.into_exit(outcome)
}

fn Running.into_exit(take self, outcome: exec.StopResult) -> Exit {
  claim every entry in result.printed {
    privacy.is_entry_for_lines(entry, old @placed.program.name)
  }

  name = @placed.program.name
  Exit { ending: "{name} {describe_ending(outcome)}", printed: privacy.take_entries(@run, name) }
}

pub fn describe_ending(ending: exec.StopResult) -> Text {
  match ending {
    :exited(code) => "exited with {code}"
    :killed(signal) => "was killed by signal {signal}"
    :gone | :timed_out => "ended"
  }
}
