// These tests of a switch and its trial run the real worker on a simulated desktop.
import tasks
import server/scenarios { run_command, wait, write_file }
import ./fake_desktop {
  Desk, DeskState, bold, daily_settings, is_back_on_daily, log, on_desktop, settings, start_worker,
  starts_of, status, story, switch, with_daily, write_profile,
}
import ./fake_speech { Loudspeaker, Voice, was_spoken }
import ./sample_profiles { profile_json, reader_json }

with scenarios, Loudspeaker = Voice.new(), Desk = DeskState.new()

test "a profile that speaks and is confirmed becomes trusted" {
  with_daily(_ => {
    expect switch("next", ["odilia", "braille", "zoom"], bold).stdout == """
      Stop orca.
      Change /rate from 60 to 90.
      Change /zoom from unset to 2.
      Change /theme from 'light' to unset.
      Start odilia.
      Start zoom.
      Keep next? Confirm within 30 seconds.

      """
    expect was_spoken("Keep next?") and status().starts_with("Trusted profile: daily.\nnext is on")
    expect run_command("confirm").exit_code == 0
    wait(1m)
    expect status().starts_with(
      "Trusted profile: next.\nEarlier profiles: daily.\nRunning: braille, odilia, zoom."
    )
    expect settings() == "/rate=90 /zoom=2"

    // Nothing of it lingers in a profile that has no settings.
    expect switch("plain", ["orca"]).exit_code == 0
    expect settings() == "/rate=50 /theme='light'"
  })
}

test "a silent trial goes back, and the log has the evidence" {
  with_daily(_ => {
    before = story().size
    result = switch("next", ["mute", "braille"], bold)
    expect result.exit_code == 1 and is_back_on_daily()
    expect was_spoken("next is over: it was silent. Using the trusted profile, daily.")
    expect log().contains("\" from mute in 10s. Its say command exited with 0.")
    expect story()[before..][..13].join("\n") == """
      The trial of next begins.
      Stop orca.
      Change /rate from 60 to 90.
      Change /zoom from unset to 2.
      Change /theme from 'light' to unset.
      Start mute.
      The trial of next is over: it was silent.
      Stopped mute.
      Restored /rate to 60.
      Restored /zoom to unset.
      Restored /theme to 'light'.
      Started orca.
      Using the trusted profile, daily.
      """
  })
}

test "a reader that freezes after its check is never trusted" {
  with_daily(_ => {
    _ = switch("next", ["odilia"], bold)
    Desk.set_frozen(true)
    if each(true, false) { expect run_command("confirm").exit_code == 1 } else { wait(21s) }
    expect is_back_on_daily() and was_spoken("it was silent")
  })
}

test "a trial's reader starts after its settings are in place" {
  with_daily(_ => {
    _ = switch("next", ["odilia"], bold)
    expect Desk.settings_at_start() == "/rate=90 /zoom=2"
    _ = run_command("back")
    expect Desk.settings_at_start() == daily_settings
  })
}

test "a trial gets its settings even if a program changes one as it's stopped" {
  with_daily(_ => {
    _ = switch("large", ["orca", "tidy"], `{"/zoom":"2"}`)
    expect run_command("confirm").exit_code == 0

    expect switch("next", ["odilia"], `{"/zoom":"2"}`).exit_code == 0
    expect Desk.settings_at_start() == "/rate=50 /theme='light' /zoom=2"
  })
}

test "a reader that only repeats the phrase of an earlier check is never trusted" {
  with_daily(_ => {
    _ = switch("next", ["odilia"], bold)
    spoken = Loudspeaker.all_spoken()
    Desk.set_ramble(spoken.last_where(text => text.contains("Speech check")))
    expect run_command("confirm").exit_code == 1
    expect is_back_on_daily() and was_spoken("it was silent")
  })
}

test "a say command that speaks by itself doesn't pass for the reader" {
  with_daily(_ => {
    write_file("next", profile_json("next", [reader_json("mute", say: ["spd-say", "\{phrase}"])]))
    expect run_command("switch next").exit_code == 1 and is_back_on_daily()
    expect log().contains("from mute in 10s. Its say command exited with 0.")
  })
}

test "a reader that both profiles use is restarted if the trial silences it" {
  with_daily(_ => {
    expect switch("next", ["orca", "braille"], `{"/voice":"0"}`).exit_code == 1
    expect is_back_on_daily() and Desk.starts().count(name => name == "orca") == 2
  })
}

test "a trial goes back if a step fails, a program ends or the tester asks" {
  with_daily(_ => {
    expect switch("next", ["odilia"], `{"/zoom":"2","/locked":"1"}`).stdout
      .contains("/locked can't")
    expect is_back_on_daily()

    _ = switch("next", ["odilia", "brief"], bold)
    wait(16s)
    expect is_back_on_daily() and was_spoken("brief exited with 3")

    _ = switch("next", ["odilia"], bold)
    expect run_command("back").exit_code == 0 and is_back_on_daily()
  })
}

test "a first trial that fails leaves the desktop as it was found" {
  on_desktop(() => {
    _ = start_worker()
    expect switch("next", ["mute"], bold).stdout.contains("No profile is trusted yet")
    expect settings() == "/rate=50 /theme='light'" and status().contains("Running: nothing.")
  })
}

test "plan lists the steps of a switch, and takes none of them" {
  with_daily(_ => {
    write_profile("next", ["orca", "zoom"], `{"/zoom":"2"}`)
    expect run_command("plan next").stdout == """
      Stop braille.
      Change /rate from 60 to 50.
      Change /zoom from unset to 2.
      Start zoom.

      """
    expect run_command("plan daily").stdout == "Nothing has to stop, change or start.\n"
    expect is_back_on_daily() and starts_of("zoom") == 0

    _ = run_command("switch next")
    expect run_command("plan daily").exit_code == 1
  })
}

test "a trial's program that couldn't be stopped is stopped later" {
  with_daily(_ => {
    programs: [Str] = ["odilia", "zoom"]
    _ = switch("next", programs[..each(1, 2)], bold)

    // The first stop tries SIGTERM, SIGCONT and SIGKILL, on the group and then on the program.
    for _ in 0..6 { Exec.signal.answer_next(:failed(:other)) }

    expect run_command("back").stdout.contains("can't be stopped")
    wait(5s)
    expect is_back_on_daily()
  })
}

test "of two switches at once, one is refused" {
  with_daily(_ => {
    write_profile("one", ["odilia"], bold)
    write_profile("two", ["orca", "zoom"], `{"/rate":"70"}`)
    commands: List<Text> = ["switch one", "switch two", "status"]
    results = simulate(only: [], () => tasks.map(commands, command => run_command(command)))
    expect results.map(result => result.exit_code).sorted() == [0, 0, 1]
    expect settings()
      == if results[0].exit_code == 0 { "/rate=90 /zoom=2" } else { "/rate=70 /theme='light'" }
  })
}
