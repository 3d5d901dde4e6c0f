test "words keep their spelling, and leave out punctuation and numbers" {
  expect words_of("Cöln, den 3. Merz 1794: „Theuerſte Baſe!“")
    == ["Cöln", "den", "Merz", "Theuerſte", "Baſe"]
  expect words_of("fuͤr die Thu\u{308}r") == ["fuͤr", "die", "Thu\u{308}r"]
  expect words_of("'wie geht’s' hab' Post=Wagen") == ["wie", "geht’s", "hab", "Post", "Wagen"]
  expect words_of(" — 12 ").is_empty()
}

test key {
  "THÜR"            => "thür"
  "Thu\u{308}r"     => "thür"
  "Baſe"            => "base"
  "daß"             => "daß"
  "geht’s"          => "geht's"
  "Auf\u{200c}lage" => "auflage"
}

test "blank lines and spaces are kept" {
  expect parse(" a \r\n\nb").map(line => line.text) == [" a ", "", "b"]
}

test "every word stands in its line, and every letter is in a word" (line: Text) {
  words = words_of(line)
  expect words.all(word => line.contains(word) and not key(word).is_empty())
  expect words.join("").chars.filter(c => unicode.is_letter(c))
    == line.chars.filter(c => unicode.is_letter(c))
}

fn listed(text: Str) -> Text { parse(text).map(line => line.words.join(" ")).join("/") }

test listed {
  "in Freund-\nschaft Dein" => "in Freund-schaft/Dein"
  "Freund= \n =schaft"      => "Freund=schaft/"
  "Freund¬\nschaf⸗\nten"    => "Freund¬schaf⸗ten//"
  "Haus-\nund Hofhund"      => "Haus/und Hofhund"
  "Haus-\nOder Hofhund"     => "Haus/Oder Hofhund"
  "Haus-\nu. Hofhund"       => "Haus/u Hofhund"
  "Haus-\nu Hofhund"        => "Haus/u Hofhund"
  "so -\nnun"               => "so/nun"
  "Freund-\n\nschaft"       => "Freund//schaft"
  "Freund-\n[...] nun"      => "Freund/nun"
  "Freund-"                 => "Freund"
}

// ## Drawn letters

table Syllable | text: Str   | key: Str {
  haus         | "Haus"      | "haus"
  schaft       | "ſchaft"    | "schaft"
  thuer        | "thuͤr"      | "thuͤr"
  ueber        | "u\u{308}b" | "üb"
  gehts        | "geht’s"    | "geht's"
  undank       | "Undank"    | "undank"
}

table Mark    | text: Str {
  hyphen      | "-"
  equals      | "="
  not_sign    | "¬"
  double      | "⸗"
  true_hyphen | "‐"
  soft_hyphen | "\u{ad}"
}

table Gap  | text: Str {
  space    | " "
  comma    | ", "
  hyphen   | "-"
  bracket  | "["
  number   | " 3. "
  new_line | "\n"
  blank    | "-\r\n\r\n"
  dash     | " -\n"
}

// The rest of a word, on the next line.
type Break { mark: Mark, is_mark_repeated: Bool, has_spaces: Bool, rest: Syllable }
type DrawnWord { first: Syllable, breaks: List<Break>, gap: Gap }

test "a broken word is read whole under its first line, and looked up without its marks" (
  drawn: List<DrawnWord>,
) {
  var text = "", expected = List<(Int, Text, Text)>()
  for word in drawn {
    expected.push(
      (
        text.count("\n"),
        word.first.text + word.breaks.map(each => each.mark.text + each.rest.text).join(""),
        word.first.key + word.breaks.map(each => each.rest.key).join(""),
      )
    )

    text.add(word.first.text)
    for each in word.breaks {
      text.add(each.mark.text + if each.has_spaces { " \r\n\t" } else { "\n" })
      if each.is_mark_repeated { text.add(each.mark.text) }
      text.add(each.rest.text)
    }

    text.add(word.gap.text)
  }

  var found = List<(Int, Text, Text)>()
  for at, line in parse(text) {
    for word in line.words { found.push((at, word, unbroken_key(word))) }
  }

  expect found == expected
}

type Scrap = letters(Syllable) | mark(Mark) | line_end(Mark) | gap(Gap) | und | other(Char)

fn Scrap.text(self) -> Text {
  match self {
    :letters(syllable) => syllable.text
    :mark(mark) => mark.text
    :line_end(mark) => "{mark.text}\n"
    :gap(gap) => gap.text
    :und => "und"
    :other(c) => "{c}"
  }
}

fn letters_in(text: Str) -> List<Char> { text.chars.filter(c => unicode.is_letter(c)) }

test "however marks and line ends fall, no letter is lost, added or moved" (scraps: List<Scrap>) {
  text = scraps.map(scrap => scrap.text()).join("")
  words = parse(text).flat_map(line => line.words)
  expect letters_in(words.join("")) == letters_in(text)
  for word in words {
    expect letters_in(unbroken_key(word)) == letters_in(key(word))
  }
}
