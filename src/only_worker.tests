// These tests start two real workers on a simulated desktop.
import io
import server/scenarios { CommandResult, main_host, run_command, start_command, wait }
import ./fake_desktop {
  Desk, DeskState, on_desktop, settings, start_worker, state_folder, state_path, status, switch,
  with_daily,
}
import ./fake_speech { Loudspeaker, Voice }

with scenarios, Loudspeaker = Voice.new(), Desk = DeskState.new()

test "a second worker refuses to start" {
  on_desktop(() => {
    _ = start_worker()
    expect run_command("run --speech-socket speechd.sock")
      == CommandResult { exit_code: 2, stderr: "safety-net: a worker is already running\n" }
    expect run_command("status").exit_code == 0
  })
}

const run = "run --speech-socket speechd.sock"

type Loss = nothing | moved | deleted | emptied | lock_deleted | parent_deleted

fn lose_folder(loss: Loss) {
  folder = state_path()
  match loss {
    :nothing => {}
    :moved => {
      io.remove_tree("/home/ann/old")
      io.rename(folder, "/home/ann/old")
    }
    :deleted => io.remove_tree(folder)
    :emptied => for name in io.list_names(folder) { io.remove("{folder}/{name}") }
    :lock_deleted => io.remove("{folder}/worker.lock")
    :parent_deleted => io.remove_tree("/home/ann/.local")
  }
}

table Spelling | option: Str {
  usual        | ""
  named        | "--state {state_folder}"
  padded       | "--state /home/ann//.local/./state/safety-net/"
}

type Attempts = List<(Loss, u8, Spelling)> where it.size <= 3

test "a second worker is refused until the first has ended, whatever becomes of the folder" (
  attempts: Attempts,
  is_on_trial: Bool,
  is_killed: Bool,
) {
  set_time_limit(300s)
  with_daily("--confirm-within 10m", first => {
    if is_on_trial { _ = switch("next", ["odilia"], `{"/rate":"90"}`) }
    before = (Desk.starts(), settings())
    for (loss, pause, spelling) in attempts {
      main_host().run_function(() => lose_folder(loss) catch e { panic("{e}") })
      wait(10ms * Int(pause))
      second = start_command("{spelling.option} {run}")
      expect second.wait_for_exit(1s) == 2
      expect second.stderr() == "safety-net: a worker is already running\n"

      wait(2s)
      expect status().starts_with("Trusted profile: daily.")
      expect (Desk.starts(), settings()) == before
    }

    first.signal(if is_killed { :kill } else { :term })
    expect first.wait_for_exit(10s) is not none
    _ = start_worker()
  })
}

test "of several workers that start together, one runs for each folder" {
  on_desktop(() => {
    folders: List<Text> = ["a", "./a", "a/", "ab", "a/b"]
    workers = simulate(only: [], () => {
      started = folders.map(folder => start_command("--state {folder} {run}"))
      wait(5s)
      started
    })

    wait(10s)  // The simulation may have held one back all that time.
    expect workers[..3].count(worker => worker.exit_code() == 2) == 2
    for folder in folders { expect run_command("--state {folder} status").exit_code == 0 }
  })
}
