test "words keep their spelling, and leave out punctuation and numbers" {
  expect words_of("Cöln, den 3. Merz 1794: „Theuerſte Baſe!“")
    == ["Cöln", "den", "Merz", "Theuerſte", "Baſe"]
  expect words_of("fuͤr die Thu\u{308}r") == ["fuͤr", "die", "Thu\u{308}r"]
  expect words_of("'wie geht’s' hab' Post=Wagen") == ["wie", "geht’s", "hab", "Post", "Wagen"]
  expect words_of(" — 12 ").is_empty()
}

test key {
  "THÜR"            => "thür"
  "Thu\u{308}r"     => "thür"
  "Baſe"            => "base"
  "daß"             => "daß"
  "geht’s"          => "geht's"
  "Auf\u{200c}lage" => "auflage"
}

test "blank lines and spaces are kept" {
  expect parse(" a \r\n\nb").map(line => line.text) == [" a ", "", "b"]
}

test "every word stands in its line, and every letter is in a word" (line: Text) {
  words = words_of(line)
  expect words.all(word => line.contains(word) and not key(word).is_empty())
  expect words.join("").chars.filter(c => unicode.is_letter(c))
    == line.chars.filter(c => unicode.is_letter(c))
}

fn listed(text: Str) -> Text { parse(text).map(line => line.words.join(" ")).join("/") }

test listed {
  "in Freund-\nschaft Dein" => "in Freund-schaft/Dein"
  "Freund= \n =schaft"      => "Freund=schaft/"
  "Freund¬\nschaf⸗\nten"    => "Freund¬schaf⸗ten//"
  "Haus-\nund Hofhund"      => "Haus/und Hofhund"
  "so -\nnun"               => "so/nun"
  "Freund-\n\nschaft"       => "Freund//schaft"
  "Freund-\n[...] nun"      => "Freund/nun"
  "Freund-"                 => "Freund"
}
