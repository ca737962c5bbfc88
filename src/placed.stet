// Profiles and programs together with the folder that they run in, which decides what their
// relative paths mean.
import io
import system
import ./profile { Profile, Program }

pub data PlacedProfile { profile: Profile, folder: Text }

// Two programs are alike only if their folders are the same too.
pub data PlacedProgram { program: Program, folder: Text }

// This stands in for a folder that's gone, so that a program with no relative paths still runs.
const root = "/"

// Returns the absolute path of the folder that the worker is in.
pub fn working_folder() -> Text {
  io.real_path(".") catch _ { root }
}

pub fn here(take profile: Profile) -> PlacedProfile {
  PlacedProfile { profile, folder: working_folder() }
}

pub fn programs_in(programs: [Program], folder: Str) -> List<PlacedProgram> {
  claim result.map(each => each.program) == programs and result.all(each => each.folder == folder)

  programs.map(program => PlacedProgram { program, folder })
}

// Returns where to start a program that belongs in this folder. If the folder can't be looked at,
// it may still be there, and the start will say what's wrong.
pub fn place_to_start(folder: Str) -> Path {
  path = system.any_path(folder)
  found = io.stat(path) catch _ { return path }
  if found?.kind is some(:folder) { path } else { system.any_path(root) }
}
