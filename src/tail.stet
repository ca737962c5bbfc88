// The last lines of what a program has printed, in the form that the log has them.

const max_chars = 300

// A character takes at most 4 bytes, and one more byte shows that the line goes on.
const max_line_bytes = 4 * max_chars + 1

pub type Tail {
  limit: Int,
  lines: Deque<List<u8>> = Deque(),
  // The last of those hasn't had its newline yet.
  is_unfinished: Bool = false,
}
  // However much is printed, only this much is kept.
  claim @lines.size <= @limit
  claim every line in @lines.items() { line.size <= 1201 }

pub fn Tail.new(limit: Int) -> Tail {
  require limit >= 0

  Tail { limit }
}

pub fn Tail.add(edit self, bytes: [u8]) {
  var rest = bytes[@start_of_kept(bytes)..]
  loop {
    (piece, after) = rest.cut('\n')
    if not piece.is_empty() { @add_to_line(piece) }
    next = after else return
    rest = next[next.skip(0, "\n")..]
    @is_unfinished = false
  }
}

// Returns where the last `limit` lines begin, with the newline before them. A flood of short lines
// would delay speech if each were added, only to be dropped.
fn Tail.start_of_kept(self, bytes: [u8]) -> Int {
  var count = 0
  for at in reverse 1..bytes.size {
    if bytes[at - 1] != '\n' or bytes[at] == '\n' { continue }
    count += 1
    if count >= @limit { return at - 1 }
  }

  0
}

fn Tail.add_to_line(edit self, piece: [u8]) {
  if @is_unfinished and edit @lines.last() is some(line) {
    return line.extend(piece.first_items(max_line_bytes - line.size))
  }

  @lines.push_back(copy piece.first_items(max_line_bytes))
  @is_unfinished = true
  if @lines.size > @limit { @lines.pop_front() }
}

// Returns the lines, oldest first.
pub fn Tail.list(self) -> List<Text> { @lines.map(line => printable(line)) }

fn printable(line: [u8]) -> Text {
  // So nothing that's printed can begin a line of the log, or rewrite one on a terminal.
  claim every char in result.chars.remaining() { not char.is_unsafe_to_print() }

  var text = "", at = 0
  for _ in 0..max_chars {
    if at == line.size { break }
    (char, size) = line.decode_char(at) else ('?', 1)
    text.push_char(if char == '\t' { ' ' } else if char.is_unsafe_to_print() { '?' } else { char })
    at += size
  }

  if at < line.size { text + "..." } else { text }
}
