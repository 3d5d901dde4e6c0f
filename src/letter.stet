// Divides a letter into lines and words, which keep the spelling that they were written in.
import unicode

pub data Line { text: Text, words: List<Text> }

pub fn parse(text: Str) -> List<Line> {
  // Every line is kept as it was written, and in its place.
  claim result.size == text.lines().size
  claim every at, line in result { line.text == text.lines()[at] }

  text.lines().map(line => Line { text: line, words: words_of(line) })
}

// Returns the form in which a word is looked up. It evens out only how the same letters were typed:
// capitals, the long s, separate accents, the kind of apostrophe and invisible ligature controls.
pub fn key(word: Str) -> Text {
  var plain = ""
  for c in unicode.lower(word).chars {
    match c {
      'ſ' => plain.push('s')
      '’' => plain.push('\'')
      else => if unicode.category(c) != :format { plain.push_char(c) }
    }
  }

  unicode.nfc(plain)
}

// A letter comes with its accents, such as the small e above the u of "uͤ".
pub fn is_letter(grapheme: Str) -> Bool { grapheme.chars.any(c => unicode.is_letter(c)) }

// Returns the byte offset of each letter. A word can be cut there without losing an accent.
pub fn letter_offsets(word: Str) -> List<Int> {
  var offsets = List<Int>(), offset = 0
  for grapheme in unicode.graphemes(word) {
    if is_letter(grapheme) { offsets.push(offset) }
    offset += grapheme.size
  }

  offsets
}

// An apostrophe or a soft hyphen belongs to a word only if it has a letter on each side.
fn is_joiner(grapheme: Str) -> Bool { grapheme is "'" | "’" | "\u{ad}" }

fn words_of(line: Str) -> List<Text> {
  graphemes = unicode.graphemes(line).list()
  var words = List<Text>(), word = ""
  for at, grapheme in graphemes {
    is_between_letters =
      not word.is_empty() and graphemes.get(at + 1) is some(next) and is_letter(next)
    if is_letter(grapheme) or (is_joiner(grapheme) and is_between_letters) {
      word.add(grapheme)
    } else if not word.is_empty() {
      words.push(replace(edit word, ""))
    }
  }

  if not word.is_empty() { words.push(word) }
  words
}
