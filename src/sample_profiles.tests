// Builds the JSON of profiles for the tests.
import json

// Its command is its name, unless another is given.
pub fn reader_json(
  name: Str,
  command: [Text]? = none,
  say: [Text] = ["tell", "\{phrase}"],
) -> Text {
  "\{{program_fields(name, command)},\"claims_speech\":true,\"say\":{words_json(say)}}"
}

// Its command is its name, unless another is given.
pub fn helper_json(name: Str, command: [Text]? = none) -> Text {
  "\{{program_fields(name, command)}}"
}

// `programs` and `settings` are JSON.
pub fn profile_json(name: Str, programs: [Text], settings: Str? = none) -> Text {
  settings_field: Text = if settings is some(given) { ",\"settings\":{given}" } else { "" }
  "\{\"name\":\"{name}\",\"programs\":[{programs.join(",")}]{settings_field}}"
}

fn program_fields(name: Str, command: [Text]?) -> Text {
  words: List<Text> = if command is some(given) { given } else { [name] }
  "\"name\":\"{name}\",\"command\":{words_json(words)}"
}

fn words_json(words: List<Text>) -> Text { json.encode(words) }
