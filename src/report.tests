// Prints drawn glosses for a drawn letter, and reads the glossary back.
import ./compound { Piece }
import ./dictionary { Question }
import ./forms { Form }
import ./glossary { Finding }
import ./rules { Rule }

// Some of these differ only in ways that a lookup evens out.
table Spelling | front: Str | back: Str {
  plain        | "Haus"     | "thür"
  capitals     | "HAUS"     | "THÜR"
  decomposed   | "Haus"     | "thu\u{308}r"
  broken       | "Hauſ="    | "thuͤr"
}

fn Spelling.text(self) -> Text { @front + @back }

// How a word's search can end, what's said after the word, and which list it has to be in.
table Ending | is_cut_short: Bool | had_failure: Bool | verdict: Str | list: Str {
  complete   | false              | false             | "not found"  | "Not found:"
  failed     | false              | true              | "unanswered" | "Unanswered because a dictionary failed:"
  cut_short  | true               | false             | "skipped"    | "Skipped because the allowance ran out:"
  both       | true               | true              | "skipped"    | "Skipped because the allowance ran out:"
}

type Shape = nothing | meanings | compound
type Outcome { shape: Shape, ending: Ending }
type DrawnLine { words: List<Spelling>, is_indented: Bool }

fn readings_of(text: Str) -> List<Reading> {
  exact = Reading {
    form: Form { text },
    dictionary: :modern,
    headword: "Wort",
    sense: Sense { meaning: "exactly {text}" },
  }

  rule = Rule { kind: :ending, from: "", to: "e", cost: 1 }
  guessed = Form { text: "{text}e", changes: [rule], cost: 1 }
  [exact, Reading { ..exact, form: guessed, sense: Sense { meaning: "about {text}" } }]
}

fn Outcome.gloss(self, word: Spelling) -> Gloss {
  finding: Finding = match @shape {
    :nothing => :nothing
    :meanings => :meanings(readings_of(word.text()))
    :compound => :compound([word.front, word.back].map(written => Piece {
      written,
      readings: readings_of(written),
      loose_ends: [],
    }))
  }

  Gloss {
    written: word.text(),
    finding,
    loose_ends: [],
    unasked: if @ending.is_cut_short { Question { dictionary: :modern, form: "x" } } else { none },
    had_failure: @ending.had_failure,
  }
}

fn Outcome.verdict(self) -> Text {
  if @shape == :nothing { return ": {@ending.verdict}" }
  if @ending == :complete { "" } else { ": unfinished" }
}

fn Outcome.list(self) -> Text? {
  if @shape == :nothing { return @ending.list }
  if @ending == :complete { none } else { "Found, but the search is unfinished:" }
}

fn meaning_rows(text: Str, indent: Str) -> List<Text> {
  [
    "{indent}1. exactly {text} [undated] — Wort (modern), exact entry",
    "{indent}2. about {text} [undated] — Wort (modern), guessed \"{text}e\" by ending -e added (cost 1)",
  ]
}

fn Outcome.rows(self, word: Spelling) -> List<Text> {
  var rows: List<Text> = ["  {word.text()}{@verdict()}"]
  if @shape == :meanings { rows += meaning_rows(word.text(), "    ") }
  if @shape == :compound {
    rows.push("    compound of {word.front} + {word.back}")
    for piece in [word.front, word.back] { rows += ["    {piece}"] + meaning_rows(piece, "      ") }
  }

  rows
}

fn DrawnLine.line(self) -> Line {
  words = @words.map(word => word.text())
  Line { text: (if @is_indented { " \t" } else { "" }) + words.join(",  "), words }
}

// The reasons that follow a verdict are left to main.tests.
fn without_reasons(row: Str) -> Str {
  row.cut_text(", the allowance").0.cut_text(", a dictionary").0
}

test "every line and word is printed as written, and each open word is in just the right list" (
  drawn: List<DrawnLine>,
  outcomes: [Outcome; 4],
) {
  var first_lines = Map<Spelling, Int>(), sections = List<List<Text>>()
  for at, line in drawn {
    if line.words.is_empty() { continue }
    var rows: List<Text> = ["Line {at + 1}: {line.line().text}"]
    for position, word in line.words {
      if line.words[..position].has(word) { continue }
      outcome = outcomes[Int(word)]
      first = first_lines.get_or_insert(word, at + 1)
      is_repeat = first <= at and outcome.shape != :nothing
      rows += if is_repeat { ["  {word.text()}: as in line {first}"] } else { outcome.rows(word) }
    }

    sections.push(rows)
  }

  var lists = Map<Text, List<Text>>()
  for word, number in first_lines {
    title = outcomes[Int(word)].list() else continue
    lists.get_or_insert(title, [title]).push("  {word.text()} (line {number})")
  }

  glosses = first_lines.keys().map(word => outcomes[Int(word)].gloss(word))
  text = render(drawn.map(line => line.line()), glosses, Period { first: 1790, last: 1810 })
  printed = text.split_text("\n\n").map(part => part.lines().map(row => "{without_reasons(row)}"))
  expect printed[0] == ["Glossary for a letter of 1790-1810"]
  expect printed[1..=sections.size] == sections
  expect printed[sections.size + 1..].sorted() == lists.values().sorted()
}
