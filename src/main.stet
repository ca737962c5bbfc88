// safety-net: switches a desktop between assistive setups, and keeps speech working.
import cli
import io
import system
import ./profile { Profile }

// Switches between assistive setups, and returns to the trusted one if a trial goes silent.
data Options { command: Action }

type Action =
  | validate(file: cli.File)  // look for mistakes in a profile

Options is cli.Cli { command as "COMMAND" }

// The command couldn't do its job, for a reason that's worded for the user.
data Failure { message: Text }

fn read_profile(file: cli.File) -> Profile {
  source = io.read(file.path()) catch e { fail Failure { message: "{e}" } }
  profile.parse(source) catch e { fail Failure { message: "{file}: {e}" } }
}

fn perform(options: Options) -> u8 {
  match options.command {
    :validate(file) => {
      Console.print("{read_profile(file).name} is a valid profile.")
      0
    }
  }
}

fn main() -> u8 {
  options = cli.read<Options>("safety-net") catch e { return cli.report(e) }
  perform(options) catch e {
    io.report(2, "safety-net: {system.unquoted_line(e.message)}")
  }
}
