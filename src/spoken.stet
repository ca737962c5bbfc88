// Remembers enough of what the reader has said to hide it in a line that's going into the log.
import bitset { BitSet }
import unicode

// This many letters and digits in a row give speech away. Fewer would match by chance too often.
const run_size = 8

// A word with a digit may be a PIN or a password, so that counts from this size.
const min_code_size = 4

// The runs go in a Bloom filter of 4 MB. As it fills, it hides more than it should, but never less.
const filter_bits = 1 << 25
const bits_per_run = 4

pub type Spoken { filter: BitSet }

pub fn Spoken.new() -> Spoken { Spoken { filter: BitSet.new() } }

// `speech` is one line of a message.
pub fn Spoken.add(edit self, speech: Str) {
  letters = letters_of(speech)
  if 0 < letters.size < run_size { @add_run(letters) }

  var word_start = 0
  for end in 1..=letters.size {
    if end >= run_size { @add_run(letters[end - run_size..end]) }
    if not is_between_words(letters, end) { continue }

    word = letters[word_start..end]
    if min_code_size <= word.size < run_size and word.any(each => unicode.is_digit(each.char)) {
      @add_run(word)
    }

    word_start = end
  }
}

// Replaces each stretch of the line that has been spoken.
pub fn Spoken.hide_in(self, line: Str) -> Text {
  letters = letters_of(line)
  var is_hidden = List.filled(letters.size, false)
  for start in 0..letters.size {
    for end in start + 1..=min(start + run_size, letters.size) {
      is_whole_words = is_between_words(letters, start) and is_between_words(letters, end)
      if (is_whole_words or end - start == run_size) and @has_run(letters[start..end]) {
        for at in start..end { is_hidden[at] = true }
      }
    }
  }

  var shown = "", done = 0
  for at, letter in letters {
    if not is_hidden[at] { continue }
    if at == 0 or not is_hidden[at - 1] { shown.add("{line[done..letter.start]}[speech]") }
    done = letter.end
  }

  shown + line[done..]
}

pub fn has_same_letters(a: Str, b: Str) -> Bool {
  letters_of(a).map(each => each.char) == letters_of(b).map(each => each.char)
}

fn Spoken.add_run(edit self, run: [Letter]) {
  for bit in bits_for(run) { @filter.add(bit) }
}

fn Spoken.has_run(self, run: [Letter]) -> Bool { bits_for(run).all(bit => @filter.has(bit)) }

fn bits_for(run: [Letter]) -> [Size; bits_per_run] {
  var hash: u64 = 0, bits: [Size; bits_per_run] = [0; bits_per_run]
  for letter in run { hash = mix(hash, Int(letter.char)) }

  for edit bit in bits {
    hash = mix(hash, 1)
    bit = Int(hash % filter_bits)
  }

  bits
}

fn mix(hash: u64, code: Size) -> u64 {
  product = (hash ^ u64(code)) *% 0x9e37_79b9_7f4a_7c15
  product ^ (product >> 32)
}

// A letter or a digit without its case, and the bytes of the text that it came from.
type Letter { char: Char, start: Int, end: Int }

fn is_between_words(letters: [Letter], at: Int) -> Bool {
  at == 0 or at == letters.size or letters[at - 1].end < letters[at].start
}

// What's spoken and what's printed may differ in case, spacing, punctuation and markup.
fn letters_of(text: Str) -> List<Letter> {
  var letters = List<Letter>(), at = 0
  while text.bytes.decode_char(at) is some((char, size)) {
    if unicode.is_letter(char) or unicode.is_digit(char) {
      letters.push(Letter { char: unicode.fold_char(char), start: at, end: at + size })
    }

    at += (markup_size(text.bytes[at..]) else size)
  }

  letters
}

const escapes: List<Text> = ["&amp;", "&lt;", "&gt;", "&quot;", "&apos;", `\n`, `\r`, `\t`]

// Only SSML's tags count, since plain speech may have other words in angle brackets.
const tags: List<Text> = [
  "mark", "speak", "break", "emphasis", "p", "prosody", "s", "say-as", "voice",
]

const angle_brackets = ascii_set("<>")

// Returns the size of the tag or the escape that the text begins with.
fn markup_size(text: [u8]) -> Int? {
  if text.starts_with("&") or text.starts_with(`\`) {
    return escapes.first_where(each => text.starts_with(each))?.size
  }

  rest = try text.strip_prefix("<")
  end = try rest.find_in(angle_brackets)
  name = rest[..end].cut(' ').0.trim_chars("/")
  if rest[end] == '>' and tags.any(tag => tag.bytes == name) { end + 2 } else { none }
}
