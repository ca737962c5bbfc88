// These tests put the real worker through a trial once for each fault that a simulation knows, and
// for the faults of the speech service, which it doesn't.
import sim
import server/scenarios { run_command, wait }
import ./fake_desktop {
  Desk, DeskState, bold, bold_settings, is_back_on_daily, is_on_next, log, recover, switch,
  with_daily, write_profile,
}
import ./fake_speech { Loudspeaker, Voice }

with scenarios, Loudspeaker = Voice.new(), Desk = DeskState.new()

// One simulation tries only so many faults, which are fewer than a whole trial has. So a trial is
// tried both whole, with its faults divided by kind, and a half at a time, with all kinds mixed.
// `stet test --thorough` says "Partly tested" if one of them has outgrown its simulation.
const crashes: List<sim.FaultKind> = [:crash, :power_loss]

fn expect_return_to_daily(steps: fn()) {
  with_daily(worker => {
    write_profile("next", ["odilia", "zoom"], bold)
    steps()
    recover(worker)
    expect is_back_on_daily()
  })
}

fn switch_and_go_back() {
  _ = run_command("switch next")
  _ = run_command("back")
}

test "whatever crashes, an unconfirmed trial ends on the trusted profile" {
  set_time_limit(300s)

  // Even the crashes are too many. Each of these kinds is tried when the other is left out.
  left_out = each(sim.FaultKind.process_crash, sim.FaultKind.power_loss)
  expect_return_to_daily(() => simulate(only: crashes, except: [left_out], switch_and_go_back))
}

test "whatever else fails, an unconfirmed trial ends on the trusted profile" {
  set_time_limit(300s)
  expect_return_to_daily(() => simulate(except: crashes, switch_and_go_back))
}

test "whatever fails in either half, an unconfirmed trial ends on the trusted profile" {
  set_time_limit(300s)
  faulty = each("switch next", "back")
  expect_return_to_daily(() => {
    for request in ["switch next", "back"] {
      _ = if request == faulty {
        simulate(() => run_command(request))
      } else {
        run_command(request)
      }
    }
  })
}

test "whatever fails, a confirmation leaves all of one profile or all of the other" {
  set_time_limit(300s)
  with_daily(worker => {
    _ = switch("next", ["odilia"], bold)
    result = simulate(() => run_command("confirm"))
    recover(worker)
    if result.exit_code == 0 or not is_back_on_daily() { expect is_on_next(bold_settings) }
  })
}

test "a trial whose phrase the speech service refuses goes back" {
  with_daily(_ => {
    Loudspeaker.set_mood(:refusing)
    expect switch("next", ["odilia"], bold).stdout.contains("it was silent")
    expect is_back_on_daily()
  })
}

test "a hung speech service fails a trial, and speech is checked again when it's back" {
  with_daily(_ => {
    Loudspeaker.set_mood(:hung)
    expect switch("next", ["odilia"], bold).exit_code == 1
    expect log().contains("That couldn't be spoken")

    Loudspeaker.set_mood(:working)
    wait(30s)
    expect is_back_on_daily() and log().count("Heard") == 3
  })
}
