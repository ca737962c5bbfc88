// Compares the real worker with a plain model of trials, confirmations and going back.
import server/scenarios { run_command, wait }
import ./fake_desktop {
  Desk, DeskState, kill_worker, on_desktop, settings, start_worker, status, switch,
}
import ./fake_speech { Loudspeaker, Voice }

with scenarios, Loudspeaker = Voice.new(), Desk = DeskState.new()

table Setup | reader: Str | json: Str                     | overrides: List<(Text, Text?)> {
  plain     | "orca"      | `{}`                          | []
  fast      | "orca"      | `{"/rate":"90"}`              | [("/rate", "90")]
  large     | "odilia"    | `{"/zoom":"2","/theme":null}` | [("/zoom", "2"), ("/theme", none)]
  broken    | "mute"      | `{"/zoom":"3","/rate":null}`  | [("/zoom", "3"), ("/rate", none)]
}

type Step = try_out(Setup) | confirm | back | hesitate | freeze | crash
type Steps = List<Step> where it.size <= 12

// The settings are the desktop's own, with only those of the setup in use on top.
fn expected_settings(setup: Setup?) -> Text {
  var values = Map<Text, Text>()
  values["/rate"] = "50"
  values["/theme"] = "'light'"
  for (key, value) in setup?.overrides else [] {
    if value is some(text) { values[key] = text } else { _ = values.swap_remove(key) }
  }

  values.map((key, value) => "{key}={value}").sorted().join(" ")
}

test "the worker agrees with a plain model of the spec" (steps: Steps) {
  set_time_limit(300s)
  on_desktop(() => {
    var worker = start_worker(), trusted: Setup? = none, on_trial: Setup? = none
    for step in steps {
      match step {
        :try_out(setup) => {
          is_asked = on_trial is none and setup is not :broken
          expect (switch(setup.name, [setup.reader], setup.json).exit_code == 0) == is_asked
          if is_asked { on_trial = setup }
        }
        :confirm => {
          expect (run_command("confirm").exit_code == 0) == (on_trial is not none)
          trusted = on_trial else trusted
        }
        :back => expect run_command("back").exit_code == 0
        :hesitate => wait(31s)
        :freeze => {
          Desk.set_frozen(true)
          wait(320s)
          expect trusted is none or not Desk.is_reader_frozen()
        }
        :crash => {
          kill_worker(worker)
          worker = start_worker()
        }
      }

      if step is not :try_out(_) { on_trial = none }
      in_use = on_trial else trusted
      expect status().starts_with("Trusted profile: {trusted?.name else "none yet"}.")
      expect status().contains("Running: {in_use?.reader else "nothing"}.")
      expect settings() == expected_settings(in_use)
    }
  })
}
