// One speech check. It asks the reader to say a new phrase, and looks for that at the relay.
import exec
import ./placed { PlacedProfile }
import ./programs
import ./relay { Ear }

// Readers spell out digits and punctuation in different ways, so a phrase is made of plain words.
const vocabulary: List<Text> = [
  "amber", "anchor", "basket", "candle", "cedar", "cherry", "copper", "dolphin", "falcon", "forest",
  "garden", "ginger", "harbor", "island", "jacket", "lemon", "marble", "meadow", "orange", "pepper",
  "piano", "planet", "rabbit", "river", "silver", "summer", "tiger", "tulip", "velvet", "walnut",
  "window", "yellow",
]

// A reader that's still starting misses the request, so it's repeated.
const ask_interval = 2s

// A say command may leave its work to a background process, which has to end before the next ask.
const background_time = 1s

pub type Check {
  // The words are random, so that nothing left over from an earlier check can pass this one.
  pub readonly phrase: Text,
  command: List<Text>,
  folder: Text,
  deadline: MonotonicTime,
  next_ask: MonotonicTime,
  asker: exec.Child? = none,
  // What became of the latest say command, for the log.
  pub readonly asker_outcome: Text = "didn't run",
}

pub type Progress = waiting(until: MonotonicTime) | heard(message_id: Text) | silent

pub fn Check.begin(checked: PlacedProfile, time_limit: Duration) -> Check {
  // It listens for three words, each drawn from at least 32.
  claim last Ear.listen_for(awaited) returned _ and awaited.size == 3
  claim before Random.below(choices) { choices >= 32 }

  words = List.filled_by(3, _ => copy vocabulary[Random.below(vocabulary.size)])
  Ear.listen_for(words)
  phrase = "Speech check {words.join(" ")}"
  now = Clock.monotonic()
  Check {
    phrase,
    command: checked.profile.say_command(phrase),
    folder: checked.folder,
    deadline: now + time_limit,
    next_ask: now,
  }
}

// Call this again when the phrase is heard, or at the time that it returns.
pub fn Check.advance(edit self) -> Progress {
  claim if result is :heard(id) { last Ear.phrase_id returned evidence and evidence == id }

  if Ear.phrase_id() is some(id) { return :heard(id) }
  if @asker is some(child) and Exec.has_ended(child) {
    @asker_outcome = programs.describe_ending(exec.wait_for_end(child))
    @asker = none
  }

  now = Clock.monotonic()
  if now >= @deadline { return :silent }
  if now >= @next_ask {
    @next_ask = now + ask_interval
    if @asker is none { @ask() }
  }

  :waiting(min(@next_ask, @deadline))
}

// The command isn't given the relay's address, so it can't pass the check by speaking itself.
fn Check.ask(edit self) {
  claim before exec.start(_, given) { given.env.is_empty() and given.settings.is_empty() }

  // Nothing that it starts outlasts the check, to speak beside a reader or keep one from starting.
  claim before exec.start(_, given) { given.group is :tree(_) }

  options = exec.Start {
    folder: placed.place_to_start(@folder),
    output: :discard,
    error: :discard,
    group: :tree(background_time),
  }

  @asker_outcome = match exec.start(exec.any_program(@command[0], @command[1..]), options) {
    :started(child) => {
      @asker = child
      "was still running"
    }
    :not_runnable => "isn't a program"
    :failed(reason) => "couldn't start: {reason}"
  }
}
