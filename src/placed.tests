// These tests of the folder that programs run in use the real worker on a simulated desktop.
import server/scenarios { run_command, wait }
import ./fake_desktop {
  Desk, DeskState, kill_worker, move_to, on_desktop, remove, start_worker, switch,
  write_earlier_state,
}
import ./fake_speech { Loudspeaker, Voice }
import ./sample_profiles { helper_json, reader_json }

with scenarios, Loudspeaker = Voice.new(), Desk = DeskState.new()

type Move = try_out | trust | back | restart_elsewhere | remove_trusted_folder
type Moves = List<Move> where it.size <= 10

test "a profile's programs and say command run in the folder of its trial, or else in /" (
  moves: Moves,
) {
  set_time_limit(300s)
  on_desktop(() => {
    // Folders are named by number, and the trusted profile's is none once it's gone.
    var here = 0, trusted: Int? = none, is_on_trial = false
    move_to("/f0")
    var worker = start_worker()
    for move in [Move.trust] + moves {
      match move {
        :try_out | :trust => {
          if not is_on_trial { expect switch("daily", ["orca", "braille"]).exit_code == 0 }
          if move is :trust {
            expect run_command("confirm").exit_code == 0
            trusted = here
          }
        }
        :back => expect run_command("back").exit_code == 0
        :restart_elsewhere | :remove_trusted_folder => {
          kill_worker(worker)
          here += 1
          move_to("/f{here}")
          if move is :remove_trusted_folder and trusted.take() is some(gone) { remove("/f{gone}") }

          worker = start_worker()
        }
      }

      is_on_trial = move is :try_out
      in_use: Int? = if is_on_trial { here } else { trusted }
      expected = if in_use is some(number) { "/f{number}" } else { "/" }
      wait(3s)
      for name in ["orca", "braille", "tell"] { expect Desk.folder_of(name) == expected }
    }
  })
}

test "a state with no folder uses each worker's own, until the next confirmation" {
  on_desktop(() => {
    write_earlier_state([reader_json("orca"), helper_json("braille")])
    move_to("/a")
    var worker = start_worker()
    expect Desk.folder_of("orca") == "/a"
    expect switch("daily", ["orca", "braille"]).stdout.starts_with("Nothing has to stop")
    is_kept = each(true, false)
    expect run_command(if is_kept { "confirm" } else { "back" }).exit_code == 0

    kill_worker(worker)
    move_to("/b")
    worker = start_worker()
    wait(3s)
    for name in ["orca", "braille", "tell"] {
      expect Desk.folder_of(name) == if is_kept { "/a" } else { "/b" }
    }
  })
}
