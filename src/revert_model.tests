// Compares the real worker with a plain model of confirmations and reverts, which keeps a list of
// all the confirmed trials.
import server/scenarios { run_command }
import ./fake_desktop { Desk, DeskState, kill_worker, on_desktop, start_worker, status, switch }
import ./fake_speech { Loudspeaker, Voice }

with scenarios, Loudspeaker = Voice.new(), Desk = DeskState.new()

type Values = Map<Text, Text?>

table Version | title: Str | reader: Str | overrides: List<(Text, Text?)> {
  daily       | "daily"    | "orca"      | [("/rate", "60")]
  plain_daily | "daily"    | "orca"      | []
  large_next  | "next"     | "odilia"    | [("/zoom", "2"), ("/theme", none)]
  fast_next   | "next"     | "odilia"    | [("/rate", "90")]
  high_next   | "next"     | "fenrir"    | [("/pitch", "3")]
  third       | "third"    | "fenrir"    | [("/pitch", "4"), ("/zoom", "3")]
}

fn Version.json(self) -> Text {
  entries = @overrides.map(((key, value)) => {
    "\"{key}\":{if value is some(text) { "\"{text}\"" } else { "null" }}"
  })

  "\{{entries.join(",")}}"
}

data Confirmed {
  version: Version,
  // What the settings that the trial covered had when it began.
  found: Values,
  // The desktop's own values for the settings that the profile names.
  own: Values,
  is_kept: Bool = false,
}

// The last trial is the trusted profile's.
data Model { trials: List<Confirmed> = [], settings: Map<Text, Text> }

fn Model.put(edit self, key: Text, value: Text?) {
  if value is some(text) { @settings[key] = text } else { _ = @settings.swap_remove(key) }
}

fn Model.confirm(edit self, version: Version) {
  old_own = copy @trials.last()?.own else Values()
  var found = Values(), own = Values()
  for key in old_own.keys() + version.overrides.map(((key, _)) => copy key) {
    found[key] = copy @settings.get(key)
  }

  for key, value in old_own { @put(key, value) }

  for (key, value) in version.overrides {
    own[key] = if old_own.has(key) { old_own[key] } else { found[key] }
    @put(key, value)
  }

  if @trials.last()?.version is some(replaced) and replaced != version {
    for edit trial in @trials {
      if trial.version.title == replaced.title { trial.is_kept = false }
    }

    @trials[@trials.size - 1].is_kept = true
  }

  @trials.push(Confirmed { version, found, own })
}

// Returns whether a profile passed.
fn Model.revert(edit self, title: Str?, muted: Str) -> Bool {
  at = @trials.find_last_where(trial => {
    trial.is_kept
      and trial.version.reader != muted
      and (title is none or trial.version.title == title)
  }) else return false

  var done = Set<Text>()
  for trial in @trials.split_off(at + 1) {
    for key, value in trial.found {
      if not done.has(key) { @put(key, value) }
      done.add(key)
    }
  }

  @trials[at].is_kept = false
  true
}

fn Model.status(self) -> Text {
  trusted = @trials.last()?.version
  kept = @trials.filter(trial => trial.is_kept).reversed().map(trial => copy trial.version.title)
  earlier = if kept.is_empty() { "" } else { "Earlier profiles: {kept.join(", ")}.\n" }
  running = "Running: {trusted?.reader else "nothing"}."
  "Trusted profile: {trusted?.title else "none yet"}.\n{earlier}{running}"
}

type Setting = rate | zoom | theme | pitch

// Any setting is changed by hand before the step. `muted` gives the reader that's silent.
data Step { by_hand: Setting?, action: Action }
type Action = trust(Version) | revert(named: Version?, muted: Version?) | restart
type Steps = List<Step> where it.size <= 6

test "confirmations and reverts agree with a plain model of the confirmed trials" (
  first: [(Setting?, Version); 5],
  rest: Steps,
) {
  set_time_limit(300s)
  on_desktop(() => {
    var worker = start_worker(), model = Model { settings: Desk.all_settings() }
    opening = first.map(((by_hand, version)) => Step { by_hand, action: :trust(version) })
    for at, step in opening + rest {
      if step.by_hand is some(setting) {
        Desk.put_setting("/{setting.name}", "{100 + at}")
        model.put("/{setting.name}", "{100 + at}")
      }

      match step.action {
        :trust(version) => {
          expect switch(version.title, [version.reader], version.json()).exit_code == 0
          expect run_command("confirm").exit_code == 0
          model.confirm(version)
        }
        :revert(named, muted) => {
          Desk.set_muted([muted?.reader else ""])
          has_passed = model.revert(named?.title, muted?.reader else "")
          expect run_command("revert {named?.title else ""}").exit_code
            == if has_passed { 0 } else { 1 }
          Desk.set_muted([])
          Desk.set_frozen(false)
        }
        :restart => {
          kill_worker(worker)
          worker = start_worker()
        }
      }

      expect status().starts_with(model.status()) and Desk.all_settings() == model.settings
    }
  })
}
