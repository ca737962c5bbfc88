fn last_lines(printed: [u8], limit: Int = 20) -> List<Text> {
  var tail = Tail.new(limit)
  tail.add(printed)
  tail.list()
}

test "empty lines don't count, and one without a newline does" {
  printed = "\nloading\n\nNo module named 'gi'"
  expect last_lines(printed, limit: 2) == ["loading", "No module named 'gi'"]
  expect last_lines("{printed}\n\n", limit: 1) == ["No module named 'gi'"]
  expect last_lines(printed, limit: 0).is_empty()
  expect last_lines(" \n\t\n\r\n") == [" ", " ", "?"]
}

test "control characters and bytes that aren't UTF-8 are replaced" {
  expect last_lines(concat(["a\tb\r", [0xff], "c"])) == ["a b??c"]
  expect last_lines("\u{0}\u{1b}[2K\u{7f}\u{85}\u{2028}\u{202e}\u{fffd}") == ["??[2K????\u{fffd}"]

  // These are a character that's cut off, a surrogate, and a newline in too many bytes.
  expect last_lines([0xe2, 0x82, ' ', 0xed, 0xb2, 0x80, ' ', 0xc0, 0x8a]) == ["?? ??? ??"]
}

test "a line is cut after 300 characters, however many bytes they take" {
  char = each("a", "é", "€", "😀")
  full = char.repeat(300)
  expect last_lines(full) == [full]
  expect last_lines(char.repeat(each(301, 5000)) + "\nnext") == ["{full}...", "next"]
}

table Piece | printed: List<u8>        | logged: Str {
  newline   | ['\n']                   | "\n"
  letter    | ['a']                    | "a"
  tab       | ['\t']                   | " "
  escape    | [0x1b]                   | "?"
  invalid   | [0xff]                   | "?"
  accent    | [0xc3, 0xa9]             | "é"
  face      | [0xf0, 0x9f, 0x98, 0x80] | "😀"
}

type Limit = Int where 0 <= it <= 5
type ChunkSize = Int where 1 <= it <= 1500

test "it matches a plain model, however the bytes are cut up" (
  runs: List<(Piece, Bool)>,
  limit: Limit,
  size: ChunkSize,
) {
  var printed = List<u8>(), whole = ""
  for (piece, is_long) in runs {
    for _ in 0..if is_long { 299 } else { 1 } {
      printed.extend(piece.printed)
      whole.add(piece.logged)
    }
  }

  var expected = List<Text>()
  for line in whole.lines().filter(line => not line.is_empty()) {
    chars = line.char_list().map(char => "{char}")
    expected.push(chars.first_items(300).join("") + if chars.size > 300 { "..." } else { "" })
  }

  var tail = Tail.new(limit)
  for chunk in printed.chunks(size) { tail.add(chunk) }

  expect tail.list() == expected.last_items(limit)
}
