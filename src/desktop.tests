import exec { FakeExec, FakeStreams, Script, Scripts }

shared type FakeStore { values: Map<Key, Value> = Map(), is_locked: Bool = false }

FakeStore is Store {
  fn get(self, key: Key) -> Store.get { :found(@values.get(key)) }

  fn put(edit self, key: Key, value: Value?) -> Store.put {
    if @is_locked { return :failed("locked") }
    if value is some(text) { @values[key] = text } else { _ = @values.swap_remove(key) }
    :done
  }
}

with Store = FakeStore {}, Exec, Scripts = FakeExec.new(), Net = FakeStreams.new()

// There are few keys and values, so that the generated ones often overlap.
type Slot = a | b | c

table Sample | value: Value? {
  absent     | none
  empty      | "''"
  number     | "7"
}

fn settings_of(entries: [(Slot, Sample)]) -> Settings {
  var settings = Settings()
  for (slot, sample) in entries { settings["/{slot.name}"] = sample.value }

  settings
}

fn fill_store(settings: Settings) {
  for key, value in settings { write_setting(key, value) }
}

test "restoring undoes a trial exactly, however much of it was applied" (
  before: List<(Slot, Sample)>,
  after: List<(Slot, Sample)>,
) {
  fill_store(settings_of(before))
  found = copy Store.values
  changes = survey(settings_of(after))
  is_applied = simulate(() => {
    apply(changes) catch _ { return false }
    true
  })

  if is_applied {
    expect settings_of(after).all((key, value) => Store.values.get(key) == value)
  }

  for key, change in changes { restore(key, change) }

  expect Store.values == found
}

test "a setting that only the trial's programs changed is restored too" {
  changes = survey(settings_of([(:a, :absent)]))
  write_setting("/a", "1")
  restore("/a", changes["/a"])
  expect Store.values.is_empty()
}

test "a locked setting counts as restored only if it has its old value" {
  write_setting("/a", "1")
  Store.is_locked = true
  expect restore("/a", Change { from: "1", to: "2" }) succeeds
  expect restore("/a", Change { from: none, to: "1" }) fails SettingError {
    message: "/a can't be changed: locked",
    ..,
  }
}

test "a write that the store accepts and loses doesn't count as a restore" {
  write_setting("/a", "2")
  Store.put.answer_next(:done)
  expect restore("/a", Change { from: "1", to: "2" }) fails SettingError {
    message: "/a didn't keep its old value",
    ..,
  }
}

test "a value that can't be read exactly isn't taken for a missing one" {
  script = each(Script { code: 1 }, Script { steps: [:stdout("'a\u{0}'\n")] })

  Exec.register("dconf", script)
  with Store = Dconf { tool: "dconf" } {
    expect survey(settings_of([(:a, :number)])) fails e
      and e.message.starts_with("/a can't be read")
  }
}

test "dconf is asked to read, write and reset" {
  Exec.register("dconf", Script {})
  Exec.register("dconf", Script { steps: [:stdout("'a b '\n")] }, ["read", "/set"])
  Exec.register("dconf", Script { code: 1, steps: [:stderr("not writable\n")] }, ["/locked"])
  Exec.register("dconf", Script { steps: [:sleep(1h)] }, ["/hung"])
  with Store = Dconf { tool: "dconf" } {
    expect read_setting("/set") == "'a b '" and read_setting("/unset") is none
    write_setting("/a", "-1")
    write_setting("/a", none)
    expect write_setting("/locked", "1") fails e and e.message.ends_with("1 not writable")
    expect read_setting("/hung") fails SettingError { is_stuck: true, .. }
  }

  expect Exec.calls[2] == ["dconf", "write", "/a", "-1"]
    and Exec.calls[3] == ["dconf", "reset", "/a"]
}
