// Works out what has to stop, change and start to get from one setup to another.
import ./placed { PlacedProgram }
import ./profile { Key, Profile, Value }

pub type Settings = Map<Key, Value?>

// What a trial does to one setting. The two values are equal if it's already right.
pub data Change { from: Value?, to: Value? }
pub type Changes = Map<Key, Change>

pub data Plan { stop: List<PlacedProgram>, changes: Changes, start: List<PlacedProgram> }

// Returns the programs that have to stop. One whose definition or folder has changed counts as
// another program, so it's restarted.
pub fn to_stop(running: [PlacedProgram], wanted: [PlacedProgram]) -> List<PlacedProgram> {
  claim every program in running { result.has(program) == not wanted.has(program) }
  claim every program in result { running.has(program) }

  running.filter(program => not wanted.has(program))
}

pub fn to_start(running: [PlacedProgram], wanted: [PlacedProgram]) -> List<PlacedProgram> {
  claim every program in wanted { result.has(program) == not running.has(program) }
  claim every program in result { wanted.has(program) }

  wanted.filter(program => not running.has(program))
}

// Returns the value that each setting needs for a trial. `originals` has the desktop's own values
// for the settings that the trusted profile overrides. Those that the candidate doesn't mention get
// them back, so nothing of one profile lingers in the next.
pub fn wanted_settings(originals: Settings, candidate: Profile) -> Settings {
  claim every key: Key {
    result.get(key)
      == if candidate.settings.has(key) { candidate.settings.get(key) } else { originals.get(key) }
  }

  var wanted = copy originals
  for key, value in candidate.settings { wanted[key] = value }

  wanted
}

pub fn describe_value(value: Value?) -> Text {
  if value is some(text) { text } else { "unset" }
}

// Returns a line for each step, in the order that they're taken.
pub fn Plan.steps(self) -> List<Text> {
  var steps = @stop.map(each => "Stop {each.program.name}.")
  for key, change in @changes {
    if change.from == change.to { continue }
    steps.push("Change {key} from {describe_value(change.from)} to {describe_value(change.to)}.")
  }

  steps += @start.map(each => "Start {each.program.name}.")
  if steps.is_empty() { steps.push("Nothing has to stop, change or start.") }
  steps
}
