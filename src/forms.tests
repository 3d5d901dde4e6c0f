import unicode
import ./letter

fn listed(word: Str, rules_text: Str, end: Kind = :ending, max_cost: Int? = none) -> Text {
  forms = Forms(word, rules.parse(rules_text), end, max_cost)
  forms.map(form => "{form.text} {form.cost}").join(", ")
}

const old_spelling = "spelling th t 1\nspelling ey ei 2\nending e - 4\nlink s - 1"

test "the written form is first, and the rest follow by their total cost" {
  expect listed("theyle", old_spelling)
    == "theyle 0, teyle 1, theile 2, teile 3, theyl 4, teyl 5, theil 6, teil 7"
  expect listed("theyle", old_spelling, max_cost: 2) == "theyle 0, teyle 1, theile 2"
}

test "an ending rule sees the respelled word, and applies once" {
  expect listed("kenntniße", "spelling ß ss 1\nending se - 1")
    == "kenntniße 0, kenntnisse 1, kenntnis 2"
  expect listed("see", old_spelling) == "see 0, se 4"
}

test "link rules take the place of ending rules" {
  expect listed("amts", old_spelling) == "amts 0"
  expect listed("amts", old_spelling, :link) == "amts 0, amt 1"
  expect listed("see", old_spelling, :link) == "see 0"
}

test "rules that feed each other come to an end, and no form is empty" {
  expect listed("s", "spelling s ss 1\nspelling ss s 1") == "s 0, ss 1"
  expect listed("e", old_spelling) == "e 0"
}

test "a word with 2^60 forms gives its first ones at once" {
  var forms = Forms("th".repeat(60), rules.parse(old_spelling), :ending)
  for _ in 0..=60 { expect forms.next() is some(form) and form.cost <= 1 }
  expect forms.next()?.cost == 2
}

test "many ways to the same form don't multiply the work" {
  expect Forms("l".repeat(80), rules.parse("spelling ll l 1"), :ending).count() == 41
}

// ## A slow model

table Letters | text: Str {
  nothing     | ""
  a           | "a"
  u           | "ü"
  aa          | "aa"
  au          | "aü"
}

type SmallCost = Int where 1 <= it <= 4
type Draft { kind: Kind, from: Letters, to: Letters, cost: SmallCost }
type Drafts = List<Draft> where it.size <= 5

// Every way to respell `word`, with its cost: each letter is kept, or begins what a rule replaces.
fn all_respellings(word: Str, all_rules: [Rule]) -> List<(Text, Int)> {
  if word.is_empty() { return [("", 0)] }
  first = word.first_chars(1)
  var ways =
    all_respellings(word[first.size..], all_rules).map(((rest, cost)) => (first + rest, cost))
  for rule in all_rules {
    if rule.kind == :spelling and word.strip_prefix(rule.from) is some(tail) {
      for (rest, cost) in all_respellings(tail, all_rules) {
        ways.push((rule.to + rest, rule.cost + cost))
      }
    }
  }

  ways
}

fn expect_model_forms(word: Str, all_rules: [Rule]) {
  var ways = all_respellings(word, all_rules).map(((text, cost)) => (unicode.nfc(text), cost))
  for (text, cost) in copy ways {
    for rule in all_rules {
      if rule.kind == :ending and text.strip_suffix(rule.from) is some(stem) {
        ways.push((stem + rule.to, cost + rule.cost))
      }
    }
  }

  var least = Map<Text, Int>()
  for (text, cost) in ways {
    if not text.is_empty() { least[text] = min(cost, least.get(text) else cost) }
  }

  forms = Forms(word, all_rules, :ending).list()
  expect forms.size == least.size
  expect Map.of(forms, form => (form.text, form.cost)) == least
  expect forms.map(form => form.cost).is_sorted()
  expect forms.all(form => form.cost == form.changes.sum(rule => rule.cost))

  // Any other form could never match a headword.
  expect forms.all(form => letter.key(form.text) == form.text)
}

test "the forms are the model's, each at its least cost" (drafts: Drafts, letters: [Letters; 3]) {
  word = letters.map(each => each.text).join("")
  all_rules = drafts
    // The parser refuses these.
    .filter(draft => draft.kind != :spelling or draft.from != :nothing)
    .map(draft => Rule {
      kind: draft.kind,
      from: draft.from.text,
      to: draft.to.text,
      cost: draft.cost,
    })

  expect_model_forms(word, all_rules)
}

// Unicode has a single character for some of these letters with some of these accents.
type Base = u | v | y

table Accent | text: Str {
  bare       | ""
  dots       | "\u{308}"
  bar        | "\u{304}"
  small_e    | "\u{364}"
}

type Accented { base: Base, accent: Accent }

fn Accented.text(self) -> Text { "{@base.name}{@accent.text}" }

test "the forms are the model's, whichever accents the respelled letters have" (
  letters: [Accented; 3],
  ending: Accented,
) {
  rules_text = "spelling v u 1\nspelling u v 1\nspelling y - 2\nending {ending.text()} e 1"
  word = letter.key(letters.map(each => each.text()).join(""))
  expect_model_forms(word, rules.parse(rules_text))
}
