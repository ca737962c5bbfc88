// These tests of earlier profiles run the real worker and its commands on a simulated desktop.
import tasks
import server/scenarios {
  CommandResult, HostProcess, becomes_true, remove_file, run_command, set_disk_fault, start_command,
  wait, write_file,
}
import ./fake_desktop {
  Desk, DeskState, is_back_on_daily, is_on_next, kill_reader, kill_worker, log, move_to, on_desktop,
  recover, settings, start_worker, starts_of, state_folder, status, story, switch, trust,
  with_daily, write_earlier_state, write_profile,
}
import ./fake_speech { Loudspeaker, Voice, was_spoken }
import ./sample_profiles { helper_json, reader_json }

with scenarios, Loudspeaker = Voice.new(), Desk = DeskState.new()

// Returns the trusted profile and the earlier ones, as in "third < next, daily".
fn profiles() -> Text {
  text = status()
  lines = text.lines()
  trusted = lines[0].trim_prefix("Trusted profile: ").trim_suffix(".")
  earlier = lines[1].strip_prefix("Earlier profiles: ") else return trusted
  "{trusted} < {earlier.trim_suffix(".")}"
}

test "status lists the profiles that confirmations replaced, newest first, across restarts" {
  with_daily(worker => {
    expect profiles() == "daily"
    trust("next", ["odilia"])
    trust("third", ["orca"])
    _ = switch("fourth", ["odilia"])
    expect status()
      .starts_with("Trusted profile: third.\nEarlier profiles: next, daily.\nfourth is on trial")

    kill_worker(worker)
    _ = start_worker()
    expect profiles() == "third < next, daily"
  })
}

test "a kept profile displaces the earlier one of its name" {
  with_daily(_ => {
    trust("next", ["odilia"])
    trust("daily", ["orca"])
    expect profiles() == "daily < next, daily"
    trust("third", ["odilia"])
    expect profiles() == "third < daily, next"
  })
}

test "confirming the trusted profile again keeps it only if it or its folder has changed" {
  with_daily(_ => {
    trust("daily", ["orca", "braille"], `{"/rate":"60"}`)
    expect profiles() == "daily"

    is_moved = each(true, false)
    if is_moved { move_to("/b") }
    trust("daily", ["orca", "braille"], if is_moved { `{"/rate":"60"}` } else { `{"/rate":"61"}` })
    expect profiles() == "daily < daily"
  })
}

test "a state from an older release has no earlier profiles until one is replaced" {
  on_desktop(() => {
    write_earlier_state([reader_json("orca"), helper_json("braille")])
    _ = start_worker()
    trust("daily", ["orca", "braille"])
    expect profiles() == "daily"
    trust("next", ["odilia"])
    expect profiles() == "next < daily"
  })
}

fn reverted(name: Str) -> CommandResult {
  CommandResult { stdout: "Reverted to {name}, which is now trusted.\n" }
}

fn refused(reason: Str) -> CommandResult { CommandResult { exit_code: 1, stdout: "{reason}\n" } }

test "a revert brings back a profile with its folder, and the settings that it was left with" {
  on_desktop(() => {
    move_to("/a")
    worker = start_worker()
    trust("daily", ["orca", "braille"], `{"/rate":"60"}`)
    Desk.put_setting("/rate", "65")
    trust("next", ["odilia"], `{"/rate":"80","/new":"true"}`)
    trust("third", ["fenrir"], `{"/pitch":"3"}`)
    kill_worker(worker)
    move_to("/b")
    _ = start_worker()

    expect run_command("revert daily") == reverted("daily")
    expect was_spoken("Reverted to daily, which is now trusted.")
    expect settings() == "/rate=65 /theme='light'" and profiles() == "daily"
    for name in ["orca", "braille", "tell"] { expect Desk.folder_of(name) == "/a" }

    write_profile("plain", ["orca"], "\{}")
    expect run_command("plan plain").stdout.contains("Change /rate from 65 to 50.")
  })
}

test "a revert undoes the trials of displaced profiles, and leaves other settings alone" {
  with_daily(_ => {
    Desk.put_setting("/zoom", "1")
    trust("next", ["odilia"], `{"/rate":"71","/zoom":"2"}`)
    for rate in [72, 73, 73] { trust("next", ["odilia"], "\{\"/rate\":\"{rate}\"}") }
    Desk.put_setting("/zoom", "4")
    expect profiles() == "next < next, daily"

    expect run_command("revert") == reverted("next")
    expect settings() == "/rate=72 /theme='light' /zoom=4" and starts_of("odilia") == 2
    expect run_command("revert") == reverted("daily")
    expect settings() == "/rate=60 /theme='light' /zoom=1"
    expect run_command("revert") == refused("There's no earlier profile.")
    expect run_command("revert next") == refused("No earlier profile is named next.")
  })
}

// Runs a scene in which third has replaced next, which has replaced daily.
fn with_third(options: Str = "", scene: fn(HostProcess)) {
  with_daily(options, worker => {
    trust("next", ["odilia", "zoom"], `{"/rate":"80","/zoom":"2"}`)
    trust("third", ["fenrir"], `{"/theme":null}`)
    scene(worker)
  })
}

fn is_on_third() -> Bool {
  profiles() == "third < next, daily"
    and status().contains("daily.\nRunning: fenrir.\n")
    and settings() == "/rate=50"
}

test "a revert passes over a silent profile, and the log has the evidence" {
  with_third(_ => {
    Desk.set_muted(["fenrir", "odilia"])
    before = story().size
    expect run_command("revert") == reverted("daily") and is_back_on_daily()
    expect log().contains("\" from odilia in 10s.")
    expect story()[before..].join("\n") == """
      A revert begins, since you asked for one.
      The trial of next begins.
      Stop fenrir.
      Change /rate from 50 to 80.
      Change /zoom from unset to 2.
      Change /theme from unset to 'light'.
      Start odilia.
      Start zoom.
      The trial of next is over: it was silent.
      Stopped zoom.
      Stopped odilia.
      Restored /rate to 50.
      Restored /zoom to unset.
      Restored /theme to unset.
      The trial of daily begins.
      Change /rate from 50 to 60.
      Change /theme from unset to 'light'.
      Start orca.
      Start braille.
      Reverted to daily, which is now trusted.
      """
  })
}

test "a revert that finds nothing that works goes back, and forgets nothing" {
  with_third(_ => {
    is_named = each(true, false)
    Desk.set_muted(if is_named { ["fenrir", "odilia"] } else { ["odilia", "orca"] })
    expect run_command(if is_named { "revert next" } else { "revert" })
      == refused("No earlier profile worked.\nUsing the trusted profile, third.")
    expect was_spoken("No earlier profile worked.") and is_on_third()
    expect starts_of("orca") == if is_named { 1 } else { 2 }
  })
}

test "other commands are refused during a revert, and back ends all of it" {
  with_third(_ => {
    Desk.set_muted(["odilia"])
    revert = start_command("revert")
    wait(3s)
    for request in ["switch daily", "plan daily", "revert", "revert daily"] {
      expect run_command(request) == refused("A revert is trying next. Wait or go back first.")
    }

    expect run_command("confirm").exit_code == 1
    expect status().contains("next is on trial for a revert")

    expect run_command("back").exit_code == 0 and revert.wait_for_exit(1s) == 1
    wait(1m)
    expect is_on_third() and starts_of("orca") == 1
    expect story().has("The trial of next is over: you asked to go back.")
  })
}

test "a revert is refused during a trial, and until its settings are restored" {
  with_third(_ => {
    _ = switch("fourth", ["orca"], `{"/zoom":"4"}`)
    expect run_command("revert") == refused("fourth is on trial. Confirm it or go back first.")
    Desk.set_locked(["/zoom"])
    _ = run_command("back")
    expect run_command("revert") == refused("The last trial's settings aren't all restored yet.")
  })
}

test "a revert that's cut short by the end of the worker loses nothing" {
  with_third(worker => {
    Desk.set_muted(["odilia", "orca"])
    revert = start_command("revert")
    wait(each(3s, 13s))
    expect settings() != "/rate=50"
    if each(true, false) { worker.signal(each(:kill, :term)) } else { scenarios.power_loss() }
    expect revert.wait_for_exit(10s) != 0
    _ = worker.wait_for_exit(10s)
    _ = start_worker()
    expect is_on_third()
  })
}

test "a try fails if switch would refuse its profile, or one of its programs ends" {
  with_daily(_ => {
    is_refused = each(true, false)
    trust("next", ["odilia", if is_refused { "python3" } else { "brief" }])
    trust("third", ["fenrir"])
    trust("fourth", ["python3"])
    Desk.set_muted(["fenrir"])
    if not is_refused { Desk.put_setting("/brief-for", "0") }

    expect run_command("revert") == reverted("daily")
    expect story().has(
      if is_refused {
        "next can't be tried. python3 is a screen reader, so it can't run beside odilia."
      } else {
        "The trial of next is over: brief exited with 3."
      }
    )
  })
}

test "a revert stops if a try's settings can't be restored, and those follow later" {
  with_third(_ => {
    Desk.set_muted(["odilia"])
    revert = start_command("revert")
    wait(3s)
    Desk.set_locked(["/zoom"])
    expect revert.wait_for_exit(10s) == 1 and revert.stdout().contains("/zoom can't be changed")
    expect starts_of("orca") == 1 and starts_of("fenrir") == 2

    Desk.set_locked([])
    wait(70s)
    expect is_on_third()
  })
}

test "a revert on a full disk fails, and one on a stalled disk warns and is saved later" {
  with_third(worker => {
    Desk.set_muted(["odilia"])
    revert = start_command("revert next")
    wait(3s)
    is_full = each(true, false)
    set_disk_fault(if is_full { :full } else { :stalled(state_folder) })
    Desk.set_frozen(false)
    expect revert.wait_for_exit(30s) == 1
    expect revert.stdout().contains(if is_full { "No earlier" } else { "a restart may undo that" })

    set_disk_fault(:ok)
    wait(70s)
    kill_worker(worker)
    _ = start_worker()
    expect if is_full { is_on_third() } else { profiles() == "next < daily" }
  })
}

// Runs a scene in which next has replaced daily.
fn with_next(options: Str = "", scene: fn(HostProcess)) {
  with_daily(options, worker => {
    trust("next", ["odilia"], `{"/rate":"90","/zoom":"2"}`)
    scene(worker)
  })
}

const next_settings = "/rate=90 /theme='light' /zoom=2"

test "whatever fails, a revert leaves all of one profile or all of the other" {
  set_time_limit(300s)
  with_next(worker => {
    result = simulate(() => run_command("revert"))
    recover(worker)
    if result.stdout.contains("No earlier profile worked.") { expect is_on_next(next_settings) }
    if result.exit_code == 0 or not is_on_next(next_settings) { expect is_back_on_daily() }
  })
}

test "when revert races with back or a switch, its answer says what's trusted" {
  with_next(_ => {
    write_profile("mute", ["mute"], `{"/zoom":"3"}`)
    rival = each("back", "switch mute")
    (revert, _) = simulate(only: [], () => {
      tasks.all(() => run_command("revert"), () => run_command(rival))
    })

    expect if revert.exit_code == 0 { is_back_on_daily() } else { is_on_next(next_settings) }
  })
}

fn times_spoken(text: Str) -> Int { Loudspeaker.all_spoken().count(each => each.contains(text)) }
fn reverts_begun() -> Int { log().count("A revert begins") }

// Kills the trusted reader, and gives the next one time to start and speak.
fn fail_reader(times: Int = 1) {
  for _ in 0..times {
    kill_reader()
    wait(8s)
  }
}

test "the worker reverts by itself when the trusted reader keeps ending" {
  (options, failures) = each(("", 3), ("--revert-after 1", 1), ("--revert-after 5", 5))
  with_next(options, _ => {
    Desk.set_broken(["odilia"])
    kill_reader()
    wait(20s)
    expect is_back_on_daily() and starts_of("odilia") == failures
    expect Loudspeaker.all_spoken().filter(text => not text.contains("Speech check")).last_items(2)
      == ["next keeps failing.", "Reverted to daily, which is now trusted."]
    expect log().contains("A revert begins, after {failures} failure")
  })
}

test "a reader also fails if it's restarted for silence, or can't start" {
  with_next("--check-after 1m", _ => {
    if each(true, false) {
      Desk.set_muted(["odilia"])
      Desk.set_frozen(true)
      wait(85s)
      expect reverts_begun() == 0
    } else {
      for _ in 0..2 { Exec.spawn.answer_next(:failed(:missing)) }

      kill_reader()
    }

    wait(10s)
    expect is_back_on_daily() and was_spoken("next keeps failing.")
  })
}

test "with --revert-after 0, only the tester reverts" {
  with_next("--revert-after 0", _ => {
    Desk.set_broken(["odilia"])
    kill_reader()
    wait(2m)
    expect profiles() == "next < daily" and not was_spoken("keeps failing")
    expect run_command("revert") == reverted("daily") and is_back_on_daily()
  })
}

test "where a revert would be refused, the reader is only restarted" {
  with_next(_ => {
    _ = switch("third", ["fenrir"], `{"/pitch":"3"}`)
    Desk.set_locked(["/pitch"])
    Desk.set_broken(["odilia", "orca"])
    _ = run_command("back")
    wait(1m)
    expect starts_of("odilia") > 10 and reverts_begun() == 0 and not was_spoken("keeps failing")

    Desk.set_locked([])
    Desk.set_broken(["odilia"])
    wait(70s)
    expect is_back_on_daily()

    // Now there's no earlier profile.
    Desk.set_broken(["orca"])
    kill_reader()
    wait(1m)
    expect starts_of("orca") > 10 and reverts_begun() == 1 and times_spoken("keeps failing") == 1
  })
}

test "a reader that speaks, and is killed every two minutes, is only ever restarted" {
  with_next(_ => {
    for _ in 0..5 {
      kill_reader()
      wait(2m)
    }

    expect is_on_next(next_settings) and starts_of("odilia") == 6 and reverts_begun() == 0
  })
}

test "nothing counts while the desktop's own reader runs" {
  with_next("--revert-after 1", _ => {
    write_file("/proc/77/status", "Name:\torca\nState:\tS\nUid:\t0\n")
    if each(true, false) { kill_reader() }  // As `orca --replace` would.
    wait(2m)
    remove_file("/proc/77/status")
    wait(10s)
    expect is_on_next(next_settings) and reverts_begun() == 0
  })
}

test "the failures of helpers and trials never count" {
  with_daily("--revert-after 1", _ => {
    trust("next", ["odilia", "brief"])
    wait(50s)
    Desk.set_broken(["fenrir"])
    for reader in ["fenrir", "mute"] { expect switch("third", [reader]).exit_code == 1 }

    wait(10s)
    expect starts_of("brief") > 3 and reverts_begun() == 0
  })
}

table Interlude  | clears_count: Bool {
  short_life     | false
  long_life      | true
  long_then_back | true
  back           | false
  failed_trial   | false
  confirmation   | true
  revert         | true
}

test "the count is cleared by a reader that lasts, a confirmation or a revert, and by no less" {
  with_third(_ => {
    fail_reader(times: 2)
    interlude = each(Interlude.all)
    match interlude {
      :short_life => wait(45s)
      :long_life => wait(1m)
      :long_then_back => {
        wait(1m)
        _ = run_command("back")
      }
      :back => for _ in 0..3 { _ = run_command("back") }
      :failed_trial => _ = switch("fourth", ["mute"])
      :confirmation => trust("third", ["fenrir"], `{"/theme":null}`)
      :revert => {
        Desk.set_muted(["odilia"])
        _ = start_command("revert")
        wait(3s)
        _ = run_command("back")
        Desk.set_muted([])
      }
    }

    wait(3s)
    fail_reader(times: if interlude.clears_count { 2 } else { 0 })
    expect is_on_third()
    fail_reader()
    expect profiles() == "next < daily"
  })
}

test "a speech service that refuses or hangs for a while costs no profile, whenever it recovers" {
  with_next(_ => {
    Loudspeaker.set_mood(each(:refusing, :hung))
    wait(each(6m, 10m, 10m + 30s, 12m))
    expect reverts_begun() > 0 and not status().contains("on trial")
    Loudspeaker.set_mood(:working)
    wait(15m)
    expect is_on_next(next_settings)
  })
}

test "after a failed revert the worker waits, and doesn't announce the same failure again" {
  with_next("--check-after 2m", _ => {
    Desk.set_broken(["odilia", "orca"])
    is_asked = each(true, false)
    if is_asked { _ = run_command("revert") } else { kill_reader() }
    expect becomes_true(10s, () => was_spoken("No earlier profile worked."))
    wait(119s)
    expect reverts_begun() == 1

    wait(10s)
    spoken = Loudspeaker.all_spoken()
    expect reverts_begun() == 2
    wait(130s)
    expect log().count("No earlier profile worked.") == 3 and Loudspeaker.all_spoken() == spoken
    expect times_spoken("No earlier profile worked.") == 1 and times_spoken("keeps failing") == 1

    // The tester always gets an answer, and a revert that passes is always news.
    expect run_command("revert").exit_code == 1 and times_spoken("No earlier profile worked.") == 2
    Desk.set_broken(["odilia"])
    wait(130s)
    expect is_back_on_daily() and was_spoken("Reverted to daily")
  })
}

test "a failed revert is news again once the reader has been well" {
  with_next("--check-after 1m", _ => {
    for round in 1..=2 {
      Desk.set_broken(["odilia", "orca"])
      kill_reader()
      wait(20s)
      Desk.set_broken([])
      wait(2m)
      expect times_spoken("keeps failing") == round and times_spoken("No earlier") == round
    }
  })
}
