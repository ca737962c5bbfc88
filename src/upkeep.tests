// These tests of the time between trials run the real worker on a simulated desktop.
import server/scenarios { remove_file, run_command, wait, write_file }
import ./fake_desktop {
  Desk, DeskState, bold, is_back_on_daily, log, starts_of, status, switch, with_daily,
}
import ./fake_speech { Loudspeaker, Voice, was_spoken }

with scenarios, Loudspeaker = Voice.new(), Desk = DeskState.new()

test "a trusted reader is checked when it's quiet, and restarted if it has frozen" {
  with_daily(_ => {
    wait(6m)
    expect log().count("Heard") == 3 and starts_of("orca") == 1

    Desk.set_frozen(true)
    wait(5m)
    expect was_spoken("orca went silent") and log().count("Heard") == 4
    expect is_back_on_daily() and starts_of("orca") == 2 and starts_of("braille") == 1
  })
}

test "a trusted reader that says other things during its check is left alone, until it freezes" {
  with_daily(_ => {
    Desk.set_ramble("Screen locked")
    wait(11m)
    expect log().count("Didn't hear") == 2 and was_spoken("Screen locked")
    expect starts_of("orca") == 1 and not was_spoken("went silent")

    Desk.set_frozen(true)
    wait(5m)
    expect starts_of("orca") == 2 and was_spoken("orca went silent")
  })
}

test "a trusted reader that's in use isn't interrupted by a check" {
  with_daily(_ => {
    for _ in 0..4 {
      wait(4m)
      expect run_command("hello", program: "tell").exit_code == 0
    }

    expect log().count("Speech check") == 2
  })
}

test "a trusted reader that stays silent is checked and restarted until it speaks" {
  with_daily(_ => {
    Desk.put_setting("/voice", "0")
    wait(10m)
    before = starts_of("orca")
    wait(1m)
    expect starts_of("orca") - before >= 4  // A check takes 10s, and a retry waits up to 5s.

    Desk.put_setting("/voice", none)
    wait(20s)
    expect log().count("Heard") == 3 and log().count("orca went silent") == 1

    // All was well in between, so the same problem is news again.
    Desk.set_frozen(true)
    wait(6m)
    expect log().count("Heard") == 4 and log().count("orca went silent") == 2
  })
}

test "a trusted reader that keeps crashing after its greeting is announced once" {
  with_daily(_ => {
    Desk.put_setting("/greeting", "Screen reader on")
    Desk.put_setting("/crash-after", "1")
    _ = run_command("back")
    wait(1m)
    expect starts_of("orca") > 10
    expect Loudspeaker.all_spoken().count(text => text == "orca exited with 1.") == 1
  })
}

type Lifetime = Int where 0 <= it <= 9

test "while the trusted reader never outlives its check, nothing is announced twice" (
  seconds: Lifetime,
  greets: Bool,
) {
  with_daily(_ => {
    if greets { Desk.put_setting("/greeting", "Hello") }
    Desk.put_setting("/crash-after", "{seconds}")
    before = Loudspeaker.all_spoken().size
    _ = run_command("back")
    wait(1m)
    news = Loudspeaker.all_spoken()[before..].filter(text => not text.contains("Hello"))
    expect news.has("orca exited with 1.") and Set.of(news).size == news.size
  })
}

test "back restarts a frozen trusted reader at once" {
  with_daily(_ => {
    Desk.set_frozen(true)
    expect run_command("back").exit_code == 0
    expect starts_of("orca") == 2 and is_back_on_daily()
  })
}

test "a trusted helper that keeps ending is restarted, and the reader is left alone" {
  with_daily(_ => {
    _ = switch("next", ["odilia", "brief"])
    expect run_command("confirm").exit_code == 0
    wait(50s)
    expect starts_of("brief") == 4 and starts_of("odilia") == 1
    expect Loudspeaker.all_spoken().count(text => text == "brief exited with 3.") == 1
  })
}

test "the trusted reader waits for one that the desktop started" {
  with_daily(_ => {
    write_file("/proc/77/status", "Name:\torca\nState:\tS\nUid:\t0\n")
    expect run_command("back").stdout.contains("orca is running outside the safety net")
    wait(1m)
    expect starts_of("orca") == 1 and log().count("outside the safety net") == 1

    remove_file("/proc/77/status")
    wait(6s)
    expect is_back_on_daily()
  })
}

test "the worker's reader gives way to one that the desktop starts later" {
  with_daily(_ => {
    is_on_trial = each(true, false)
    if is_on_trial { _ = switch("next", ["odilia"], bold) }
    write_file("/proc/77/status", "Name:\torca\nState:\tS\nUid:\t0\n")
    if is_on_trial { expect run_command("confirm").exit_code == 1 } else { wait(4s) }
    expect status().contains("Running: braille.") and was_spoken("outside the safety net")

    checks = log().count("Heard")
    remove_file("/proc/77/status")
    wait(6s)
    expect is_back_on_daily() and log().count("Heard") == checks + 1
  })
}
