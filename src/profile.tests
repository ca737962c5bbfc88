import ./sample_profiles { helper_json, profile_json, reader_json }

const orca = reader_json("orca", say: ["tell", "-m=\{phrase}"])

fn source(programs: [Text], settings: Str = "") -> Text {
  profile_json("daily", programs, "\{{settings}}")
}

fn problem(text: Str) -> Text {
  _ = parse(text) catch e { return "{e}" }
  "no problem"
}

test "a profile has programs, values and settings that must be absent" {
  profile = parse(source([helper_json("zoom"), orca], `"/a/b":"'x'","/a/c":null`))
  expect profile.reader().name == "orca"
  expect profile.say_command("red fox") == ["tell", "-m=red fox"]
  expect profile.settings["/a/b"] == "'x'" and profile.settings["/a/c"] is none
  expect parse(json.encode(profile)) == profile
}

test "a profile needs exactly one reader" {
  expect problem(source([])).contains("exactly one program")
  expect problem(source([orca, reader_json("odilia")])).contains("exactly one program")
}

test "mistakes in a program are refused" {
  expect problem(source([orca, helper_json("orca", ["zoom"])])).contains("same name")
  expect problem(source([orca, helper_json("a b", ["zoom"])])).contains("letters")
  expect problem(source([orca, `{"name":"zoom","command":[]}`])).contains("followed by")
  expect problem(source([orca.replace("\{phrase}", "hello")])).contains("in an argument")
  expect problem(source([orca.replace("true", "false")])).contains("go together")
  expect problem(source([orca, `{"name":"z","command":["z"],"claim":true}`])).contains("claim")
}

test "a setting that couldn't be restored exactly is refused" {
  key = each("/a/", "a/b", "/a//b", "/", "", `/a\nb`)
  expect problem(source([orca], "\"{key}\":\"1\"")).contains("dconf key")
  expect problem(source([orca], `"/a":" "`)).contains("dconf value")
}
