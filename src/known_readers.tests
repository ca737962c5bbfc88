test "a program is known as a reader by its own name, or by its file's" {
  names: List<Text> = ["orca", "experimental-re"]
  for file in ["orca", "./orca", "/usr/bin/orca", "bin/experimental-reader"] {
    expect has_reader_name(Program { name: "zoom", command: [file, "--replace"] }, names)
  }

  for file in ["orcas", "/opt/orca/zoom", "/usr/bin/", "not-orca"] {
    expect not has_reader_name(Program { name: "zoom", command: [file, "orca"] }, names)
  }

  expect has_reader_name(Program { name: "orca", command: ["flatpak", "run", "x"] }, names)
}
