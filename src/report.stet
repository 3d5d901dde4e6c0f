// Writes the glossary as text.
import printf
import ./dictionary { Sense }
import ./glossary { Gloss, Status }
import ./letter { Line }
import ./period { Period }
import ./ranking { Reading }

// `glosses` needs one for each spelling in `lines`.
pub fn render(lines: [Line], glosses: [Gloss], period: Period) -> Text {
  by_spelling = Map.of(glosses, gloss => (gloss.written, gloss))
  var out = "Glossary for a letter of {period}\n"
  var first_lines = Map<Text, Int>()
  for at, line in lines {
    if line.text.is_blank() { continue }
    out.add("\nLine {at + 1}: {line.text}\n")
    for word in Set.of(line.words) {
      gloss = by_spelling.get(word) else panic("a word has no gloss")
      if gloss.finding is not :nothing and first_lines.get(word) is some(number) {
        out.add("  {word}: as in line {number}\n")
      } else {
        out.add(gloss_text(gloss, period))
      }

      if not first_lines.has(word) { first_lines[word] = at + 1 }
    }
  }

  out + open_words(glosses, first_lines)
}

fn gloss_text(gloss: Gloss, period: Period) -> Text {
  var out = "  {gloss.written}{remark(gloss)}\n"
  match gloss.finding {
    :meanings(readings) => out.add(readings_text(readings, period, "    "))
    :compound(pieces) => {
      out.add("    compound of {pieces.map(piece => piece.written).join(" + ")}\n")
      for piece in pieces {
        out.add("    {piece.written}\n{readings_text(piece.readings, period, "      ")}")
        out.add(loose_ends_text(piece.loose_ends, "      "))
      }
    }
    :nothing => {}
  }

  out + loose_ends_text(gloss.loose_ends, "    ")
}

fn loose_ends_text(loose_ends: [Text], indent: Str) -> Text {
  if loose_ends.is_empty() { return "" }
  headwords = printf.replace_control_chars(loose_ends.join(", "))
  "{indent}referred to {headwords}, without reaching a meaning\n"
}

fn remark(gloss: Gloss) -> Text {
  var reasons = List<Text>()
  if gloss.unasked is some(question) {
    form = printf.replace_control_chars(question.form)
    reasons.push("the allowance ran out before \"{form}\" ({question.dictionary.name})")
  }

  if gloss.had_failure { reasons.push("a dictionary failed") }
  why = reasons.join(", and ")
  match gloss.status() {
    :found => ""
    :unfinished => ": unfinished, {why}"
    :not_found => ": not found"
    :skipped => ": skipped, {why}"
    :unanswered => ": unanswered, {why}"
  }
}

fn readings_text(readings: [Reading], period: Period, indent: Str) -> Text {
  var out = ""
  for at, reading in readings {
    warning = if reading.fit(period) is :outside(_) { ", outside the period" } else { "" }
    meaning = "{reading.sense.meaning} [{dates(reading.sense)}{warning}]"
    source = "{reading.headword} ({reading.dictionary.name}), {route(reading)}"

    // A dictionary's text mustn't be able to forge a line, or to control the terminal.
    out.add(printf.replace_control_chars("{indent}{at + 1}. {meaning} — {source}") + "\n")
  }

  out
}

fn dates(sense: Sense) -> Text {
  match (sense.from, sense.to) {
    (some(from), some(to)) => "{from}-{to}"
    (some(from), none) => "from {from}"
    (none, some(to)) => "until {to}"
    (none, none) => "undated"
  }
}

fn route(reading: Reading) -> Text {
  references = reading.references.map(headword => ", see {headword}").join("")
  if not reading.is_guess() { return "exact entry{references}" }
  changes = reading.form.changes.map(rule => "{rule}").join(", ")
  "guessed \"{reading.form.text}\" by {changes} (cost {reading.form.cost}){references}"
}

table heading(status: Status) -> Str? {
  :found      => none
  :unfinished => "Found, but the search is unfinished"
  :not_found  => "Not found"
  :skipped    => "Skipped because the allowance ran out"
  :unanswered => "Unanswered because a dictionary failed"
}

// Lists the words that still need the translator's attention, each with the line it's first on.
fn open_words(glosses: [Gloss], first_lines: Map<Text, Int>) -> Text {
  var out = ""
  for status in Status.all {
    title = heading(status) else continue
    var listed = ""
    for gloss in glosses {
      if gloss.status() != status { continue }
      number = first_lines.get(gloss.written) else panic("a gloss has no line")
      listed.add("  {gloss.written} (line {number})\n")
    }

    if not listed.is_empty() { out.add("\n{title}:\n{listed}") }
  }

  out
}
