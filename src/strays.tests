fn status(name: Str, state: Str, user: Int) -> Text {
  "Name:\t{name}\nUmask:\t0022\nState:\t{state}\nUid:\t{user}\t{user}\t{user}\t{user}\n"
}

test "only this user's living readers count" {
  names: List<Text> = ["orca", "experimental-reader"]
  expect matching_name(status("orca", "S (sleeping)", 1000), names, 1000) == "orca"
  expect matching_name(status("orca", "T (stopped)", 1000), names, 1000) == "orca"
  expect matching_name(status("experimental-re", "R", 1000), names, 1000) == "experimental-reader"
  expect matching_name(status("orca", "Z (zombie)", 1000), names, 1000) is none
  expect matching_name(status("orca", "S (sleeping)", 120), names, 1000) is none
  expect matching_name(status("orcas", "S (sleeping)", 1000), names, 1000) is none
  expect matching_name("", names, 1000) is none
}
