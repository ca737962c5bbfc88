// These tests run the real worker and its commands on a simulated desktop.
import sockets { Credentials }
import tasks
import server/scenarios { remove_file, run_command, start_command, wait, write_file }
import ./fake_desktop {
  Desk, DeskState, bold, daily_settings, is_back_on_daily, kill_worker, log, on_desktop, settings,
  start_worker, starts_of, state_folder, status, story, switch, with_daily, write_profile,
}
import ./fake_speech { Loudspeaker, Voice, was_spoken }
import ./sample_profiles { profile_json, reader_json }

with scenarios, Loudspeaker = Voice.new(), Desk = DeskState.new()

test "the worker answers until it's told to stop" {
  on_desktop(() => {
    expect run_command("status").stderr.contains("no worker can be reached")
    worker = start_worker()
    expect status() == """
      Trusted profile: none yet.
      Running: nothing.
      Log: {state_folder}/log.txt

      """

    worker.signal(:hup)
    worker.signal(:tstp)
    expect worker.wait_for_exit(5s) is none
    worker.signal(each(:term, :int))
    expect worker.wait_for_exit(5s) == 0
    expect was_spoken("The safety net has stopped") and log().contains("has stopped")
  })
}

test "a request from another user, or an unknown one, gets no answer and changes nothing" {
  with_daily(_ => {
    write_profile("next", ["odilia"], bold)
    request = each("switch next", "confirm", "back", "status")
    if request == "confirm" { _ = run_command("switch next") }
    before = (story(), settings())

    stranger = Credentials { process: 77, user: 1001, group: 0 }
    Sockets.peer_credentials.answer_next(each(:known(stranger), :unknown))
    result = run_command(request)
    expect result.exit_code == 2 and result.stdout == ""
    wait(5s)
    expect status().starts_with("Trusted profile: daily.")
    expect (story(), settings()) == before
  })
}

test "a damaged state stops the worker from starting" {
  on_desktop(() => {
    write_file("{state_folder}/state.json", "\{")
    expect run_command("run --speech-socket speechd.sock").stderr.contains("can't start")
    expect was_spoken("the worker can't start")
  })
}

test "a profile that speaks and is confirmed becomes trusted" {
  with_daily(_ => {
    expect switch("next", ["odilia", "braille", "zoom"], bold).stdout == """
      Stop orca.
      Change /rate from 60 to 90.
      Change /zoom from unset to 2.
      Change /theme from 'light' to unset.
      Start odilia.
      Start zoom.
      Keep next? Confirm within 30 seconds.

      """
    expect was_spoken("Keep next?") and status().starts_with("Trusted profile: daily.\nnext is on")
    expect run_command("confirm").exit_code == 0
    wait(1m)
    expect status().starts_with(
      "Trusted profile: next.\nEarlier profiles: daily.\nRunning: braille, odilia, zoom."
    )
    expect settings() == "/rate=90 /zoom=2"

    // Nothing of it lingers in a profile that has no settings.
    expect switch("plain", ["orca"]).exit_code == 0
    expect settings() == "/rate=50 /theme='light'"
  })
}

test "a silent trial goes back, and the log has the evidence" {
  with_daily(_ => {
    before = story().size
    result = switch("next", ["mute", "braille"], bold)
    expect result.exit_code == 1 and is_back_on_daily()
    expect was_spoken("next is over: it was silent. Using the trusted profile, daily.")
    expect log().contains("\" from mute in 10s. Its say command exited with 0.")
    expect story()[before..][..13].join("\n") == """
      The trial of next begins.
      Stop orca.
      Change /rate from 60 to 90.
      Change /zoom from unset to 2.
      Change /theme from 'light' to unset.
      Start mute.
      The trial of next is over: it was silent.
      Stopped mute.
      Restored /rate to 60.
      Restored /zoom to unset.
      Restored /theme to 'light'.
      Started orca.
      Using the trusted profile, daily.
      """
  })
}

test "a reader that freezes after its check is never trusted" {
  with_daily(_ => {
    _ = switch("next", ["odilia"], bold)
    Desk.set_frozen(true)
    if each(true, false) { expect run_command("confirm").exit_code == 1 } else { wait(21s) }
    expect is_back_on_daily() and was_spoken("it was silent")
  })
}

test "a trial's reader starts after its settings are in place" {
  with_daily(_ => {
    _ = switch("next", ["odilia"], bold)
    expect Desk.settings_at_start() == "/rate=90 /zoom=2"
    _ = run_command("back")
    expect Desk.settings_at_start() == daily_settings
  })
}

test "a trial gets its settings even if a program changes one as it's stopped" {
  with_daily(_ => {
    _ = switch("large", ["orca", "tidy"], `{"/zoom":"2"}`)
    expect run_command("confirm").exit_code == 0

    expect switch("next", ["odilia"], `{"/zoom":"2"}`).exit_code == 0
    expect Desk.settings_at_start() == "/rate=50 /theme='light' /zoom=2"
  })
}

test "the time limits are the ones that the worker was given" {
  with_daily("--speech-within 3s --confirm-within 8s --check-after 1m", _ => {
    wait(65s)
    expect log().count("Heard") == 3

    expect switch("next", ["mute"]).exit_code == 1 and log().contains("from mute in 3s")
    _ = switch("next", ["odilia"])
    wait(7s)
    expect status().contains("next is on trial")
    wait(2s)
    expect is_back_on_daily()
  })
}

test "switch waits for the end of a speech check that takes minutes" {
  with_daily("--speech-within 3m", _ => {
    write_profile("next", ["mute"], bold)
    command = start_command("switch next")
    expect command.wait_for_exit(4m) == 1 and command.stdout().contains("it was silent")
  })
}

type Minutes = Int where 0 <= it <= 600

test "a command that changes something says what it did, however long the worker is held up" (
  minutes: Minutes,
) {
  with_daily("--speech-within 24h --confirm-within 24h", worker => {
    write_profile("next", ["odilia"], bold)
    (request, outcome) = each(
      ("switch next", "Keep next?"),
      ("confirm", "next is now trusted."),
      ("back", "Using the trusted profile"),
    )

    if request != "switch next" { _ = run_command("switch next") }
    worker.signal(:stop)
    command = start_command(request)
    wait(1m * minutes)
    worker.signal(:cont)
    expect command.wait_for_exit(1m) == 0 and command.stdout().contains(outcome)
  })
}

test "a reader that only repeats the phrase of an earlier check is never trusted" {
  with_daily(_ => {
    _ = switch("next", ["odilia"], bold)
    spoken = Loudspeaker.all_spoken()
    Desk.set_ramble(spoken.last_where(text => text.contains("Speech check")))
    expect run_command("confirm").exit_code == 1
    expect is_back_on_daily() and was_spoken("it was silent")
  })
}

test "a say command that speaks by itself doesn't pass for the reader" {
  with_daily(_ => {
    write_file("next", profile_json("next", [reader_json("mute", say: ["spd-say", "\{phrase}"])]))
    expect run_command("switch next").exit_code == 1 and is_back_on_daily()
    expect log().contains("from mute in 10s. Its say command exited with 0.")
  })
}

test "a trial whose phrase the speech service refuses goes back" {
  with_daily(_ => {
    Loudspeaker.set_mood(:refusing)
    expect switch("next", ["odilia"], bold).stdout.contains("it was silent")
    expect is_back_on_daily()
  })
}

test "a reader that both profiles use is restarted if the trial silences it" {
  with_daily(_ => {
    expect switch("next", ["orca", "braille"], `{"/voice":"0"}`).exit_code == 1
    expect is_back_on_daily() and Desk.starts().count(name => name == "orca") == 2
  })
}

test "a trial goes back if a step fails, a program ends or the tester asks" {
  with_daily(_ => {
    expect switch("next", ["odilia"], `{"/zoom":"2","/locked":"1"}`).stdout
      .contains("/locked can't")
    expect is_back_on_daily()

    _ = switch("next", ["odilia", "brief"], bold)
    wait(16s)
    expect is_back_on_daily() and was_spoken("brief exited with 3")

    _ = switch("next", ["odilia"], bold)
    expect run_command("back").exit_code == 0 and is_back_on_daily()
  })
}

table Ending | reason: Str {
  hesitation | "it wasn't confirmed in time"
  back       | "you asked to go back"
  exit       | "brief exited with 3"
  stop       | "the safety net was told to stop"
}

test "the log says why a trial ended" {
  with_daily(worker => {
    ending = each(Ending.all)
    _ = switch("next", ["odilia", if ending is :exit { "brief" } else { "zoom" }])
    match ending {
      :hesitation | :exit => {}
      :back => _ = run_command("back")
      :stop => worker.signal(:term)
    }

    wait(31s)
    expect story().filter(line => line.starts_with("The trial of next"))
      == ["The trial of next begins.", "The trial of next is over: {ending.reason}."]
  })
}

test "what the reader reads stays out of the log, even in the message that has the phrase" {
  with_daily(worker => {
    _ = switch("next", ["odilia"])
    Desk.set_ramble(each("Swordfish", "Swordfish * swordfish"))
    wait(11s)
    _ = run_command("confirm")
    expect was_spoken("Swordfish")
    expect not (log() + status() + worker.stdout() + worker.stderr()).contains("wordfish")
  })
}

test "a setting's value can't forge a line of the log" {
  with_daily(_ => {
    _ = switch("next", ["mute"], `{"/zoom":"2\n09:00 next is now trusted."}`)
    expect log().contains("next is now trusted.")
      and not story().any(line => line.starts_with("next"))
  })
}

test "a first trial that fails leaves the desktop as it was found" {
  on_desktop(() => {
    _ = start_worker()
    expect switch("next", ["mute"], bold).stdout.contains("No profile is trusted yet")
    expect settings() == "/rate=50 /theme='light'" and status().contains("Running: nothing.")
  })
}

test "a trusted reader is checked when it's quiet, and restarted if it has frozen" {
  with_daily(_ => {
    wait(6m)
    expect log().count("Heard") == 3 and starts_of("orca") == 1

    Desk.set_frozen(true)
    wait(5m)
    expect was_spoken("orca went silent") and log().count("Heard") == 4
    expect is_back_on_daily() and starts_of("orca") == 2 and starts_of("braille") == 1
  })
}

test "a trusted reader that says other things during its check is left alone, until it freezes" {
  with_daily(_ => {
    Desk.set_ramble("Screen locked")
    wait(11m)
    expect log().count("Didn't hear") == 2 and was_spoken("Screen locked")
    expect starts_of("orca") == 1 and not was_spoken("went silent")

    Desk.set_frozen(true)
    wait(5m)
    expect starts_of("orca") == 2 and was_spoken("orca went silent")
  })
}

test "a trusted reader that's in use isn't interrupted by a check" {
  with_daily(_ => {
    for _ in 0..4 {
      wait(4m)
      expect run_command("hello", program: "tell").exit_code == 0
    }

    expect log().count("Speech check") == 2
  })
}

test "a trusted reader that stays silent is checked and restarted until it speaks" {
  with_daily(_ => {
    Desk.put_setting("/voice", "0")
    wait(10m)
    before = starts_of("orca")
    wait(1m)
    expect starts_of("orca") - before >= 4  // A check takes 10s, and a retry waits up to 5s.

    Desk.put_setting("/voice", none)
    wait(20s)
    expect log().count("Heard") == 3 and log().count("orca went silent") == 1

    // All was well in between, so the same problem is news again.
    Desk.set_frozen(true)
    wait(6m)
    expect log().count("Heard") == 4 and log().count("orca went silent") == 2
  })
}

test "a trusted reader that keeps crashing after its greeting is announced once" {
  with_daily(_ => {
    Desk.put_setting("/greeting", "Screen reader on")
    Desk.put_setting("/crash-after", "1")
    _ = run_command("back")
    wait(1m)
    expect starts_of("orca") > 10
    expect Loudspeaker.all_spoken().count(text => text == "orca exited with 1.") == 1
  })
}

type Lifetime = Int where 0 <= it <= 9

test "while the trusted reader never outlives its check, nothing is announced twice" (
  seconds: Lifetime,
  greets: Bool,
) {
  with_daily(_ => {
    if greets { Desk.put_setting("/greeting", "Hello") }
    Desk.put_setting("/crash-after", "{seconds}")
    before = Loudspeaker.all_spoken().size
    _ = run_command("back")
    wait(1m)
    news = Loudspeaker.all_spoken()[before..].filter(text => not text.contains("Hello"))
    expect news.has("orca exited with 1.") and Set.of(news).size == news.size
  })
}

test "back restarts a frozen trusted reader at once" {
  with_daily(_ => {
    Desk.set_frozen(true)
    expect run_command("back").exit_code == 0
    expect starts_of("orca") == 2 and is_back_on_daily()
  })
}

test "a trusted helper that keeps ending is restarted, and the reader is left alone" {
  with_daily(_ => {
    _ = switch("next", ["odilia", "brief"])
    expect run_command("confirm").exit_code == 0
    wait(50s)
    expect starts_of("brief") == 4 and starts_of("odilia") == 1
    expect Loudspeaker.all_spoken().count(text => text == "brief exited with 3.") == 1
  })
}

test "speech comes back while the settings tool is stuck, and the settings follow later" {
  with_daily(_ => {
    _ = switch("next", ["odilia"], bold)
    Desk.set_tool_stuck(true)
    expect run_command("back").exit_code == 1
    expect status().contains("Running: orca") and status().contains("/zoom isn't restored yet")
    expect switch("next", ["odilia"]).stdout.contains("aren't all restored")

    Desk.set_tool_stuck(false)
    wait(70s)
    expect is_back_on_daily() and starts_of("orca") == 2
  })
}

test "a stuck settings tool holds up the trusted reader once, and not for each setting" {
  with_daily(_ => {
    _ = switch("next", ["odilia"], bold)
    Desk.set_tool_stuck(true)
    _ = start_command("back")
    wait(7s)
    expect starts_of("orca") == 2
  })
}

test "a setting that can't be restored doesn't hold up the others, and isn't forgotten" {
  with_daily(worker => {
    (key, left) = each(
      ("/rate", "/rate=90 /theme='light'"),
      ("/zoom", "/rate=60 /theme='light' /zoom=2"),
      ("/theme", "/rate=60"),
    )

    _ = switch("next", ["odilia"], bold)
    Desk.set_locked([key])
    result = run_command("back")
    expect result.exit_code == 1 and result.stdout.contains("{key} can't be changed")
    expect settings() == left and status().contains("Running: orca")

    kill_worker(worker)
    _ = start_worker()
    expect status().count("isn't restored yet") == 1 and status().contains("{key} isn't restored")

    Desk.set_locked([])
    wait(70s)
    expect is_back_on_daily()
  })
}

test "a setting that hangs the settings tool doesn't keep the others from being restored" {
  with_daily(_ => {
    _ = switch("next", ["odilia"], bold)
    Desk.set_hanging(["/rate"])
    expect run_command("back").exit_code == 1
    wait(10s)
    expect settings() == "/rate=90 /theme='light'"
  })
}

type Trouble = fine | locked | hanging

test "whatever is wrong with some settings, the rest are restored and nothing is announced twice" (
  troubles: [Trouble; 4],
) {
  set_time_limit(300s)
  with_daily(_ => {
    keys: List<Text> = ["/a", "/b", "/c", "/d"]
    _ = switch("next", ["odilia"], `{"/a":"1","/b":"1","/c":"1","/d":"1"}`)
    var locked = List<Text>(), hanging = List<Text>(), left = ""
    for at, key in keys {
      match troubles[at] {
        :fine => continue
        :locked => locked.push(key)
        :hanging => hanging.push(key)
      }

      left.add("{key}=1 ")
    }

    Desk.set_locked(locked)
    Desk.set_hanging(hanging)
    _ = run_command("back")
    wait(1m)
    expect settings() == left + daily_settings
    spoken = Loudspeaker.all_spoken().join(" ")
    expect locked.all(key => spoken.count("{key} can't be changed") == 1)
    expect spoken.count("gave no answer") == min(hanging.size, 1)

    Desk.set_locked([])
    Desk.set_hanging([])
    wait(70s)
    expect is_back_on_daily()
  })
}

test "a setting is restored to its value when the trial began, and only once" {
  with_daily(worker => {
    Desk.put_setting("/rate", "65")
    _ = switch("next", ["odilia"], bold)
    expect run_command("back").exit_code == 0 and settings() == "/rate=65 /theme='light'"

    Desk.put_setting("/rate", "70")
    kill_worker(worker)
    _ = start_worker()
    expect settings() == "/rate=70 /theme='light'"
  })
}

test "the trusted reader waits for one that the desktop started" {
  with_daily(_ => {
    write_file("/proc/77/status", "Name:\torca\nState:\tS\nUid:\t0\n")
    expect run_command("back").stdout.contains("orca is running outside the safety net")
    wait(1m)
    expect starts_of("orca") == 1 and log().count("outside the safety net") == 1

    remove_file("/proc/77/status")
    wait(6s)
    expect is_back_on_daily()
  })
}

test "the worker's reader gives way to one that the desktop starts later" {
  with_daily(_ => {
    is_on_trial = each(true, false)
    if is_on_trial { _ = switch("next", ["odilia"], bold) }
    write_file("/proc/77/status", "Name:\torca\nState:\tS\nUid:\t0\n")
    if is_on_trial { expect run_command("confirm").exit_code == 1 } else { wait(4s) }
    expect status().contains("Running: braille.") and was_spoken("outside the safety net")

    checks = log().count("Heard")
    remove_file("/proc/77/status")
    wait(6s)
    expect is_back_on_daily() and log().count("Heard") == checks + 1
  })
}

test "a hung speech service fails a trial, and speech is checked again when it's back" {
  with_daily(_ => {
    Loudspeaker.set_mood(:hung)
    expect switch("next", ["odilia"], bold).exit_code == 1
    expect log().contains("That couldn't be spoken")

    Loudspeaker.set_mood(:working)
    wait(30s)
    expect is_back_on_daily() and log().count("Heard") == 3
  })
}

test "plan lists the steps of a switch, and takes none of them" {
  with_daily(_ => {
    write_profile("next", ["orca", "zoom"], `{"/zoom":"2"}`)
    expect run_command("plan next").stdout == """
      Stop braille.
      Change /rate from 60 to 50.
      Change /zoom from unset to 2.
      Start zoom.

      """
    expect run_command("plan daily").stdout == "Nothing has to stop, change or start.\n"
    expect is_back_on_daily() and starts_of("zoom") == 0

    _ = run_command("switch next")
    expect run_command("plan daily").exit_code == 1
  })
}

test "stopping the worker during a trial restores the settings" {
  with_daily(worker => {
    _ = switch("next", ["odilia"], bold)
    worker.signal(:term)
    expect worker.wait_for_exit(10s) == 0 and settings() == daily_settings
    _ = start_worker()
    expect is_back_on_daily()
  })
}

test "a worker that's killed during a trial goes back when it's started again" {
  with_daily(worker => {
    _ = switch("next", ["odilia"], bold)
    remove_file("daily")  // The trusted profile doesn't depend on its file.
    if each(true, false) { worker.signal(:kill) } else { scenarios.power_loss() }
    _ = worker.wait_for_exit(1s)
    _ = start_worker()
    expect is_back_on_daily()
  })
}

test "a trial's program that couldn't be stopped is stopped later" {
  with_daily(_ => {
    programs: [Str] = ["odilia", "zoom"]
    _ = switch("next", programs[..each(1, 2)], bold)

    // The first stop tries SIGTERM, SIGCONT and SIGKILL, on the group and then on the program.
    for _ in 0..6 { Exec.signal.answer_next(:failed(:other)) }

    expect run_command("back").stdout.contains("can't be stopped")
    wait(5s)
    expect is_back_on_daily()
  })
}

test "of two switches at once, one is refused" {
  with_daily(_ => {
    write_profile("one", ["odilia"], bold)
    write_profile("two", ["orca", "zoom"], `{"/rate":"70"}`)
    commands: List<Text> = ["switch one", "switch two", "status"]
    results = simulate(only: [], () => tasks.map(commands, command => run_command(command)))
    expect results.map(result => result.exit_code).sorted() == [0, 0, 1]
    expect settings()
      == if results[0].exit_code == 0 { "/rate=90 /zoom=2" } else { "/rate=70 /theme='light'" }
  })
}
