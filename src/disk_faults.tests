// These tests run the real worker on a simulated desktop whose disk is full, slow or failing.
import server/scenarios { run_command, set_disk_fault, start_command, wait, write_file }
import ./fake_desktop {
  Desk, DeskState, bold, bold_settings, daily_settings, is_back_on_daily, is_on_next, kill_worker,
  recover, settings, start_worker, starts_of, state_folder, switch, with_daily, write_profile,
}
import ./fake_speech { Loudspeaker, Voice }

with scenarios, Loudspeaker = Voice.new(), Desk = DeskState.new()

test "a full disk stops a trial from starting or being trusted, but not from going back" {
  with_daily(_ => {
    write_profile("next", ["odilia"], bold)
    is_on_trial = each(true, false)
    if is_on_trial { _ = run_command("switch next") }
    set_disk_fault(:full)
    result = run_command(if is_on_trial { "confirm" } else { "switch next" })
    expect result.exit_code == 1 and result.stdout.contains("the state can't be saved")
    expect is_back_on_daily() and starts_of("odilia") == if is_on_trial { 1 } else { 0 }
    set_disk_fault(:ok)
  })
}

test "a worker that's killed during a trial goes back even if the disk has filled up" {
  with_daily(worker => {
    _ = switch("next", ["odilia"], bold)
    set_disk_fault(:full)
    kill_worker(worker)
    _ = start_worker()
    expect is_back_on_daily()
    set_disk_fault(:ok)
  })
}

test "a trial that was undone after a crash or on a full disk isn't undone again" {
  with_daily(first => {
    var worker = first
    _ = switch("next", ["odilia"], bold)
    if each(true, false) {
      kill_worker(worker)
      worker = start_worker()
    } else {
      set_disk_fault(:full)
      expect run_command("back").stdout.contains("The trial isn't closed yet")
      set_disk_fault(:ok)
      wait(70s)
    }

    Desk.put_setting("/zoom", "5")
    kill_worker(worker)
    _ = start_worker()
    expect settings() == "{daily_settings} /zoom=5"
  })
}

test "a disk that stalls only delays the trusted reader" {
  with_daily(_ => {
    _ = switch("next", ["odilia"], bold)
    set_disk_fault(:stalled(state_folder))
    _ = start_command("back")
    wait(20s)
    expect starts_of("orca") == 2 and settings() == daily_settings
    set_disk_fault(:ok)
  })
}

test "a confirmation on a stalled disk keeps the profile, warns, and is saved later" {
  with_daily(worker => {
    _ = switch("next", ["odilia"], bold)
    set_disk_fault(:stalled(state_folder))
    confirm = start_command("confirm")
    expect confirm.wait_for_exit(30s) == 1 and confirm.stdout().contains("a restart may undo that")

    set_disk_fault(:ok)
    wait(70s)
    kill_worker(worker)
    _ = start_worker()
    expect is_on_next(bold_settings)
  })
}

test "a worker that's stopped while it logs a confirmation to a slow disk goes back" {
  with_daily(worker => {
    _ = switch("next", ["odilia"], bold)
    set_disk_fault(:slow(200ms))
    confirm = start_command("confirm")
    wait(100ms)
    worker.signal(:term)
    expect confirm.wait_for_exit(10s) == 1
    recover(worker)
    expect is_back_on_daily()
  })
}

test "a confirmation whose save fails halfway never mixes one profile with another's settings" {
  with_daily(worker => {
    _ = switch("next", ["odilia"], bold)

    // The log's two lines take two syncs each. Then comes the new file's, and one after its rename.
    syncs = each(0..=5)
    is_renamed = syncs == 5
    set_disk_fault(:error_after(syncs), checks_next_run: false)
    result = run_command("confirm")
    expect result.exit_code == 1 and result.stdout.contains("the state can't be saved")
    expect if is_renamed { is_on_next(bold_settings) } else { is_back_on_daily() }

    kill_worker(worker)
    set_disk_fault(:ok)
    _ = start_worker()
    expect if is_renamed { is_on_next(bold_settings) } else { is_back_on_daily() }
  })
}

test "a profile that's trusted despite a failed save is saved once the disk is back" {
  with_daily(worker => {
    _ = switch("next", ["odilia"], bold)
    if each(true, false) {
      set_disk_fault(:error_after(5), checks_next_run: false)
    } else {
      // A file that can't be read back doesn't show whether the save reached it.
      write_file("{state_folder}/state.json", "\{")
      set_disk_fault(:full)
    }

    expect run_command("confirm").stdout.contains("a restart may undo that")
    set_disk_fault(:ok)
    wait(70s)
    scenarios.power_loss()
    _ = worker.wait_for_exit(1s)
    _ = start_worker()
    expect is_on_next(bold_settings)
  })
}
