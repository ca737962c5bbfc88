// These tests of earlier profiles run the real worker and its commands on a simulated desktop.
import server/scenarios { run_command }
import ./fake_desktop {
  Desk, DeskState, kill_worker, move_to, on_desktop, start_worker, status, switch, trust,
  with_daily, write_earlier_state,
}
import ./fake_speech { Loudspeaker, Voice }

with scenarios, Loudspeaker = Voice.new(), Desk = DeskState.new()

// Returns the trusted profile and the earlier ones, as in "third < next, daily".
fn profiles() -> Text {
  text = status()
  lines = text.lines()
  trusted = lines[0].trim_prefix("Trusted profile: ").trim_suffix(".")
  earlier = lines[1].strip_prefix("Earlier profiles: ") else return trusted
  "{trusted} < {earlier.trim_suffix(".")}"
}

test "status lists the profiles that confirmations replaced, newest first, across restarts" {
  with_daily(worker => {
    expect profiles() == "daily"
    trust("next", ["odilia"])
    trust("third", ["orca"])
    _ = switch("fourth", ["odilia"])
    expect status()
      .starts_with("Trusted profile: third.\nEarlier profiles: next, daily.\nfourth is on trial")

    kill_worker(worker)
    _ = start_worker()
    expect profiles() == "third < next, daily"
  })
}

test "a kept profile displaces the earlier one of its name" {
  with_daily(_ => {
    trust("next", ["odilia"])
    trust("daily", ["orca"])
    expect profiles() == "daily < next, daily"
    trust("third", ["odilia"])
    expect profiles() == "third < daily, next"
  })
}

test "confirming the trusted profile again keeps it only if it or its folder has changed" {
  with_daily(_ => {
    trust("daily", ["orca", "braille"], `{"/rate":"60"}`)
    expect profiles() == "daily"

    is_moved = each(true, false)
    if is_moved { move_to("/b") }
    trust("daily", ["orca", "braille"], if is_moved { `{"/rate":"60"}` } else { `{"/rate":"61"}` })
    expect profiles() == "daily < daily"
  })
}

test "a state from an older release has no earlier profiles until one is replaced" {
  on_desktop(() => {
    write_earlier_state("orca", `{"name":"braille","command":["braille"]}`)
    _ = start_worker()
    trust("daily", ["orca", "braille"])
    expect profiles() == "daily"
    trust("next", ["odilia"])
    expect profiles() == "next < daily"
  })
}
