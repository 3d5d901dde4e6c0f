// Divides a letter into lines and words, which keep the spelling that they were written in.
import unicode

// A word that's broken across lines belongs to the first, and keeps its mark: "Freund=schaft".
pub data Line { text: Text, words: List<Text> }

pub fn parse(text: Str) -> List<Line> {
  // Every line is kept as it was written, and in its place.
  claim result.size == lines_of(text).size
  claim every at, line in result { line.text == lines_of(text)[at] }

  lines = lines_of(text)
  words = words_by_line(lines)
  List.filled_by(lines.size, at => Line { text: lines[at], words: words[at] })
}

// Word processors save these in place of a line feed. CR LF has to come before CR.
const other_line_ends: [Str] = ["\r\n", "\r", "\u{b}", "\u{85}", "\u{2028}", "\u{2029}"]

pub fn lines_of(text: Str) -> List<Text> {
  var plain: Text = text
  for end in other_line_ends { plain = plain.replace(end, "\n") }
  plain.lines().map(line => "{line}")
}

const break_marks: [Str] = ["-", "=", "¬", "⸗", "‐", "\u{ad}"]

fn words_by_line(lines: [Str]) -> List<List<Text>> {
  var words = lines.map(line => words_of(line))

  // This goes upward, so that a word can be broken more than once.
  for at in reverse 1..lines.size {
    mark = break_mark(lines[at - 1]) else continue
    if not may_continue_word(lines[at], mark) { continue }
    rest = words[at].remove(0)
    edit front = words[at - 1].last() else panic("a break mark follows a word")
    front += mark + rest
  }

  words
}

// Returns the mark that ends a line, if it comes straight after a letter.
fn break_mark(line: Str) -> Text? {
  last_word = try words_of(line).last()
  for mark in break_marks {
    if unicode.trim(line).ends_with(last_word + mark) { return mark }
  }

  none
}

// Some writers repeat the mark on the second line. In "Haus- und Hofhund", it doesn't break a word.
fn may_continue_word(line: Str, mark: Str) -> Bool {
  first_word = words_of(line).first() else return false
  unicode.trim(line).trim_prefix(mark).starts_with(first_word)
    and key(first_word) is not "und" | "oder" | "u"
}

// Returns the key of one of the letter's words, or of a piece of one.
pub fn unbroken_key(word: Str) -> Text {
  key(unicode.graphemes(word).filter(grapheme => not break_marks.has(grapheme)).join(""))
}

// Returns the form in which a word is looked up. It evens out only how the same letters were typed:
// capitals, the long s, separate accents, the kind of apostrophe and invisible ligature controls.
pub fn key(word: Str) -> Text {
  var plain = ""
  for c in unicode.lower(word).chars {
    match c {
      'ſ' => plain.push('s')
      '’' => plain.push('\'')
      else => if unicode.category(c) != :format { plain.push_char(c) }
    }
  }

  unicode.nfc(plain)
}

// A letter comes with its accents, such as the small e above the u of "uͤ".
pub fn is_letter(grapheme: Str) -> Bool { grapheme.chars.any(c => unicode.is_letter(c)) }

// Returns the byte offset of each letter. A word can be cut there without losing an accent.
pub fn letter_offsets(word: Str) -> List<Int> {
  claim every offset in result { 0 <= offset < word.size }
  claim every later in 0..result.size {
    every at in 0..later { result[at] < result[later] }
  }

  var offsets = List<Int>(), offset = 0
  for grapheme in unicode.graphemes(word) {
    if is_letter(grapheme) { offsets.push(offset) }
    offset += grapheme.size
  }

  offsets
}

// An apostrophe or a soft hyphen belongs to a word only if it has a letter on each side.
fn is_joiner(grapheme: Str) -> Bool { grapheme is "'" | "’" | "\u{ad}" }

fn words_of(line: Str) -> List<Text> {
  graphemes = unicode.graphemes(line).list()
  var words = List<Text>(), word = ""
  for at, grapheme in graphemes {
    is_between_letters =
      not word.is_empty() and graphemes.get(at + 1) is some(next) and is_letter(next)
    if is_letter(grapheme) or (is_joiner(grapheme) and is_between_letters) {
      word.add(grapheme)
    } else if not word.is_empty() {
      words.push(replace(edit word, ""))
    }
  }

  if not word.is_empty() { words.push(word) }
  words
}
