// Tells whether a profile's helper is really a screen reader, which would speak beside its own.
import ./processes { file_name, name_for }
import ./profile { Profile, Program }

// The worker knows these as readers without being told.
pub const usual_names: List<Text> = ["orca"]

// Explains the mistake if the profile lists a reader as a helper.
pub fn unmarked_reader(candidate: Profile, trusted: Profile?, names: [Text]) -> Text? {
  helper = try candidate.programs.first_where(program => {
    not program.claims_speech
      and (is_reader(program, trusted, names) or has_reader_command(program, candidate))
  })

  "{helper.name} is a screen reader, so it can't run beside {candidate.reader().name}"
}

// Returns whether the program is known as a reader, whichever profile it's in.
pub fn is_reader(program: Program, trusted: Profile?, names: [Text]) -> Bool {
  has_reader_name(program, names) or has_reader_command(program, trusted)
}

// Returns whether the program, or the file that it runs, has one of these readers' names.
pub fn has_reader_name(program: Program, names: [Text]) -> Bool {
  process = name_for(program.command[0])
  names.any(name => file_name(name) == program.name or name_for(name) == process)
}

// Returns whether the program's whole command is, word for word, that of this profile's reader.
fn has_reader_command(program: Program, owner: Profile?) -> Bool {
  owner is some(known) and program.command == known.reader().command
}
