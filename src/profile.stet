// A profile is one assistive setup: the programs to run, and the settings that they need.
import json { Json }

pub type Name = Text where is_name(it), "must be letters, digits, dots, dashes or underscores"

// A program followed by its arguments. There's no shell in between.
pub type Words = List<Text> where is_command(it), "must be a program followed by its arguments"

pub type Key = Text where is_key(it), "must be a dconf key, such as /org/gnome/desktop/a11y/x"

// A value as dconf writes it, such as `true` or `'Adwaita'`. Wherever it's optional, none means
// that the setting doesn't exist. dconf prints nothing for those, so a value is never blank.
pub type Value = Text where not it.is_blank() and not it.has(0), "must be a dconf value"

pub data Program {
  name: Name,
  command: Words,
  claims_speech: Bool = false,
  // The command that asks this program to speak a test phrase.
  say: Words? = none,
}
  where claims_speech == (say is not none), "\"claims_speech\" and \"say\" have to go together",
    say is none or has_phrase_slot(say), "\"say\" must have \{phrase} in an argument"

// A setting whose value is none has to be absent while the profile is in use.
pub data Profile { name: Name, programs: List<Program>, settings: Map<Key, Value?> = Map() }
  where programs.count(program => program.claims_speech) == 1,
    "exactly one program must claim the speech output",
    has_distinct_names(programs), "two programs have the same name"

pub Profile is Json

const phrase_slot = "\{phrase}"

fn is_name(text: Str) -> Bool {
  not text.is_empty()
    and text.bytes.all(byte => byte.is_letter() or byte.is_digit() or byte is '.' | '-' | '_')
}

fn is_command(words: [Text]) -> Bool {
  words.first() is some(program) and not program.is_empty() and words.all(word => not word.has(0))
}

// A path that ends in a slash is a whole folder to dconf, which couldn't be read back and restored.
fn is_key(text: Str) -> Bool {
  text.starts_with("/")
    and not text.ends_with("/")
    and not text.contains("//")
    and text.bytes.all(byte => byte >= ' ')
}

fn has_phrase_slot(say: Words?) -> Bool {
  say is some(words)
    and words.find_last_where(word => word.contains(phrase_slot)) is some(at)
    and at > 0
}

fn has_distinct_names(programs: [Program]) -> Bool {
  programs.all(program => programs.count(other => other.name == program.name) == 1)
}

// A misspelled field is an error, since ignoring "claims_speech" could leave two readers running.
pub fn parse(source: [u8]) -> Profile { json.decode_strict<Profile>(source) }

// Returns the program that claims the speech output.
pub fn Profile.reader(self) -> read Program {
  @programs.first_where(program => program.claims_speech) else panic("a profile has one reader")
}

// The program is a helper that has the command of this profile's reader.
pub spec fn runs_reader_of(program: Program, owner: Profile?) -> Bool {
  not program.claims_speech and owner is some(known) and program.command == known.reader().command
}

// No helper of the candidate's runs its own reader, or the trusted profile's.
pub spec fn has_only_true_helpers(candidate: Profile, trusted: Profile?) -> Bool {
  every program in candidate.programs {
    not runs_reader_of(program, candidate) and not runs_reader_of(program, trusted)
  }
}

// Returns the command that asks this profile's reader to speak the phrase.
pub fn Profile.say_command(self, phrase: Str) -> List<Text> {
  say = @reader().say else panic("a reader has a say command")
  [say[0]] + say[1..].map(word => word.replace(phrase_slot, phrase))
}
