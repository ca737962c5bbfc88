// These tests of how settings are restored run the real worker on a simulated desktop.
import server/scenarios { run_command, start_command, wait }
import ./fake_desktop {
  Desk, DeskState, bold, daily_settings, is_back_on_daily, kill_worker, settings, start_worker,
  starts_of, status, switch, with_daily,
}
import ./fake_speech { Loudspeaker, Voice }

with scenarios, Loudspeaker = Voice.new(), Desk = DeskState.new()

test "speech comes back while the settings tool is stuck, and the settings follow later" {
  with_daily(_ => {
    _ = switch("next", ["odilia"], bold)
    Desk.set_tool_stuck(true)
    expect run_command("back").exit_code == 1
    expect status().contains("Running: orca") and status().contains("/zoom isn't restored yet")
    expect switch("next", ["odilia"]).stdout.contains("aren't all restored")

    Desk.set_tool_stuck(false)
    wait(70s)
    expect is_back_on_daily() and starts_of("orca") == 2
  })
}

test "a stuck settings tool holds up the trusted reader once, and not for each setting" {
  with_daily(_ => {
    _ = switch("next", ["odilia"], bold)
    Desk.set_tool_stuck(true)
    _ = start_command("back")
    wait(7s)
    expect starts_of("orca") == 2
  })
}

test "a setting that can't be restored doesn't hold up the others, and isn't forgotten" {
  with_daily(worker => {
    (key, left) = each(
      ("/rate", "/rate=90 /theme='light'"),
      ("/zoom", "/rate=60 /theme='light' /zoom=2"),
      ("/theme", "/rate=60"),
    )

    _ = switch("next", ["odilia"], bold)
    Desk.set_locked([key])
    result = run_command("back")
    expect result.exit_code == 1 and result.stdout.contains("{key} can't be changed")
    expect settings() == left and status().contains("Running: orca")

    kill_worker(worker)
    _ = start_worker()
    expect status().count("isn't restored yet") == 1 and status().contains("{key} isn't restored")

    Desk.set_locked([])
    wait(70s)
    expect is_back_on_daily()
  })
}

test "a setting that hangs the settings tool doesn't keep the others from being restored" {
  with_daily(_ => {
    _ = switch("next", ["odilia"], bold)
    Desk.set_hanging(["/rate"])
    expect run_command("back").exit_code == 1
    wait(10s)
    expect settings() == "/rate=90 /theme='light'"
  })
}

type Trouble = fine | locked | hanging

test "whatever is wrong with some settings, the rest are restored and nothing is announced twice" (
  troubles: [Trouble; 4],
) {
  set_time_limit(300s)
  with_daily(_ => {
    keys: List<Text> = ["/a", "/b", "/c", "/d"]
    _ = switch("next", ["odilia"], `{"/a":"1","/b":"1","/c":"1","/d":"1"}`)
    var locked = List<Text>(), hanging = List<Text>(), left = ""
    for at, key in keys {
      match troubles[at] {
        :fine => continue
        :locked => locked.push(key)
        :hanging => hanging.push(key)
      }

      left.add("{key}=1 ")
    }

    Desk.set_locked(locked)
    Desk.set_hanging(hanging)
    _ = run_command("back")
    wait(1m)
    expect settings() == left + daily_settings
    spoken = Loudspeaker.all_spoken().join(" ")
    expect locked.all(key => spoken.count("{key} can't be changed") == 1)
    expect spoken.count("gave no answer") == min(hanging.size, 1)

    Desk.set_locked([])
    Desk.set_hanging([])
    wait(70s)
    expect is_back_on_daily()
  })
}

test "a setting is restored to its value when the trial began, and only once" {
  with_daily(worker => {
    Desk.put_setting("/rate", "65")
    _ = switch("next", ["odilia"], bold)
    expect run_command("back").exit_code == 0 and settings() == "/rate=65 /theme='light'"

    Desk.put_setting("/rate", "70")
    kill_worker(worker)
    _ = start_worker()
    expect settings() == "/rate=70 /theme='light'"
  })
}
