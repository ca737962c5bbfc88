// These tests start the real worker among processes that may have outlived an earlier one.
import exec
import io
import system
import server/scenarios { HostProcess, main_host, start_command, wait }
import ./fake_desktop {
  Desk, DeskState, is_back_on_daily, kill_worker, start_worker, starts_of, state_folder, switch,
  with_daily,
}
import ./fake_speech { Loudspeaker, Voice }

with scenarios, Loudspeaker = Voice.new(), Desk = DeskState.new()

type Starter = this_worker | other_worker | tester

// In the simulator, the worker's SIGCONT doesn't wake a frozen one. test/survivors_of_worker.sh
// covers that.
type Temper = polite | frozen | stubborn

data Suspect {
  // This is none for a child of the one before.
  starter: Starter?,
  has_variables: Bool,
  has_descriptor: Bool,
  temper: Temper,
}

type Suspects = List<Suspect> where it.size <= 6

// What a process was started with: its environment, and the file that's its descriptor 3.
data Legacy { environment: Text, file: Text, position: Int }

fn latest_reader_legacy() -> Legacy {
  start =
    Exec.start_settings.last_where(each => not each.extra_fds.is_empty()) else panic("no start")
  Legacy {
    environment: start.env.map(variable => "{variable.name}={variable.value}\u{0}").join(""),
    file: "{state_folder}/programs.lock",
    position: Exec.from_file.calls[0].args.at,
  }
}

fn legacy_from(starter: Starter, ours: Legacy) -> Legacy {
  match starter {
    :this_worker => ours
    :other_worker => Legacy {
      environment: ours.environment.replace(state_folder, "{state_folder}2"),
      file: "{state_folder}2/programs.lock",
      position: ours.position,
    }
    :tester => Legacy {
      environment: "SPEECHD_ADDRESS=unix_socket:{state_folder}/speech.sock\u{0}",
      file: ours.file,
      position: 0,
    }
  }
}

// The simulated machine has no /proc of its own.
fn show_in_proc(pid: Int, parent: Int, suspect: Suspect, legacy: Legacy) {
  io.make_folders("/proc/{pid}/fdinfo")
  io.make_folders(system.any_path("{state_folder}2"))
  io.save("/proc/{pid}/status", "Name:\tdawdle\nState:\tS\nPPid:\t{parent}\nUid:\t0\n")
  environment: Text = if suspect.has_variables { legacy.environment } else { "" }
  io.save("/proc/{pid}/environ", "HOME=/home/ann\u{0}{environment}")
  if suspect.has_descriptor {
    inode = io.open_to_write(system.any_path(legacy.file)).stat().inode
    io.save("/proc/{pid}/fdinfo/3", "pos:\t{legacy.position}\nflags:\t0100002\nino:\t{inode}\n")
  }
}

test "a new worker ends just what it can trace to the last one, and kills it after 2 seconds" (
  suspects: Suspects,
) {
  set_time_limit(300s)
  with_daily(worker => {
    _ = switch("next", ["odilia"], `{"/rate":"90"}`)
    ours = latest_reader_legacy()
    kill_worker(worker)

    var expected = List<(HostProcess, Int?)>()
    var starter = Starter.tester, parent = 1, is_traced = false
    for suspect in suspects {
      if suspect.starter is some(given) {
        starter = given
        parent = 1
        is_traced = false
      }

      process =
        start_command(if suspect.temper is :stubborn { "3" } else { "1" }, program: "dawdle")
      wait(100ms)
      pid = process.stdout().trim().to_int() else panic("it prints its id")
      main_host().run_function(() => {
        show_in_proc(pid, parent, suspect, legacy_from(starter, ours)) catch e { panic("{e}") }
      })

      if suspect.temper is :frozen { process.signal(:stop) }
      if starter is :this_worker and (suspect.has_variables or suspect.has_descriptor) {
        is_traced = true
      }

      code = if suspect.temper is :polite { 0 } else { 137 }
      expected.push((process, if is_traced { code } else { none }))
      parent = pid
    }

    _ = start_worker()
    expect is_back_on_daily()
    for _ in 0..2 {
      for (process, code) in expected { expect process.exit_code() == code }
      wait(5s)
    }
  })
}

test "a new worker starts no reader until the programs of a killed one have ended" {
  with_daily(worker => {
    kill_worker(worker)
    _ = start_command("", program: "linger")
    wait(1s)
    _ = start_command("run --speech-socket speechd.sock")
    wait(6s)
    expect starts_of("orca") == 1
    wait(3s)
    expect starts_of("orca") == 2 and is_back_on_daily()
  })
}
