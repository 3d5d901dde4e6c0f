// Compares whole searches with a slow model, in a language so small that its words often overlap.
import ./dictionary { Entry, Sense }
import ./glossary { Gloss }
import ./search { Policy }
import ./shelf { Shelf, policy_of }

table Syllable | text: Str {
  ta           | "ta"
  tha          | "tha"
  tas          | "tas"
  tae          | "tae"
  ue           | "üe"
  tata         | "tata"
}

type Word { first: Syllable, second: Syllable?, third: Syllable? }
type Draft { headword: Syllable, is_modern: Bool, is_bare: Bool, see: Syllable? }

fn Word.text(self) -> Text { "{@first.text}{@second?.text else ""}{@third?.text else ""}" }

fn Draft.entry(self) -> Entry {
  Entry {
    headword: @headword.text,
    senses: if @is_bare { [] } else { [Sense { meaning: "a meaning" }] },
    see: if @see is some(target) { [target.text] } else { [] },
  }
}

fn shelf_of(drafts: [Draft]) -> Shelf {
  Shelf {
    historical: drafts.filter(draft => not draft.is_modern).map(draft => draft.entry()),
    modern: drafts.filter(draft => draft.is_modern).map(draft => draft.entry()),
  }
}

// The model has these rules and numbers built in.
fn policy() -> Policy {
  Policy { ..policy_of("spelling th t 1\nending e - 3\nlink s - 5"), split_cost: 2, min_piece: 2 }
}

fn leads_to_meaning(form: Str, drafts: [Draft]) -> Bool {
  var reached = Set.of(["{form}"])
  for _ in Syllable.all {
    for draft in drafts {
      if reached.has(draft.headword.text) and draft.see is some(target) { reached.add(target.text) }
    }
  }

  drafts.any(draft => reached.has(draft.headword.text) and not draft.is_bare)
}

fn respellings(word: Str) -> List<(Text, Int)> {
  (front, some(back)) = word.cut_text("th") else return [(word, 0)]
  var ways = List<(Text, Int)>()
  for (rest, cost) in respellings(back) {
    ways.push(("{front}th{rest}", cost))
    ways.push(("{front}t{rest}", cost + 1))
  }

  ways
}

fn cost_in_one_piece(text: Str, is_last: Bool, drafts: [Draft]) -> Int? {
  (suffix, extra) = if is_last { ("e", 3) } else { ("s", 5) }
  var costs = List<Int>()
  for (form, cost) in respellings(text) {
    if leads_to_meaning(form, drafts) { costs.push(cost) }
    if form.strip_suffix(suffix) is some(stem) and leads_to_meaning(stem, drafts) {
      costs.push(cost + extra)
    }
  }

  costs.min()
}

fn cost_in_any_pieces(text: Str, drafts: [Draft]) -> Int? {
  var costs = List<Int>()
  if cost_in_one_piece(text, true, drafts) is some(cost) { costs.push(cost) }
  for count in 1..text.char_count() {
    front = text.first_chars(count)
    front_cost = cost_in_one_piece(front, false, drafts) else continue
    back_cost = cost_in_any_pieces(text[front.size..], drafts) else continue
    costs.push(front_cost + 2 + back_cost)
  }

  costs.min()
}

fn Gloss.cost(self) -> Int? {
  match @finding {
    :meanings(readings) => readings[0].form.cost
    :compound(pieces) => pieces.sum(piece => piece.readings[0].form.cost) + 2 * (pieces.size - 1)
    :nothing => none
  }
}

test "with enough requests, a word is found just when the model finds it, and as cheaply" (
  drafts: [Draft; 6],
  words: [Word; 3],
) {
  run = shelf_of(drafts).run(words.map(word => word.text()).join(" "), policy())
  for at, gloss in run.glosses {
    word = words[at].text()
    expected = cost_in_any_pieces(word, drafts)
    expect gloss.cost() == expected
    expect gloss.status() == if expected is none { :not_found } else { :found }
    if gloss.finding is :compound(pieces) {
      expect pieces.map(piece => piece.written).join("") == word
      expect cost_in_one_piece(word, true, drafts) != expected
    }
  }
}

test "a smaller allowance only cuts the search short, and never changes a verdict" (
  drafts: [Draft; 6],
  words: [Word; 3],
  cut: u8,
) {
  spellings = words.map(word => word.text())
  full = shelf_of(drafts).run(spellings.join(" "), policy())
  expect Set.of(full.asked).size == full.asked.size

  as_written =
    Set.of(spellings.map(word => "historical {word}") + spellings.map(word => "modern {word}"))
  expect Set.of(full.asked[..as_written.size]) == as_written

  allowance = Int(cut) % (full.asked.size + 1)
  short = shelf_of(drafts).run(spellings.join(" "), policy(), allowance)
  expect short.asked == full.asked[..allowance]
  expect short.glosses.any(gloss => gloss.unasked is not none) == (allowance < full.asked.size)
  for at, gloss in short.glosses {
    expect gloss == full.glosses[at] or gloss.status() is :skipped | :unfinished
  }
}

test "a failed request never turns a word into one that's not found" (
  drafts: [Draft; 6],
  word: Word,
  choice: u8,
) {
  full = shelf_of(drafts).run(word.text(), policy())
  refused = full.asked[Int(choice) % full.asked.size]
  gloss = shelf_of(drafts).run(word.text(), policy(), refused: [refused]).glosses[0]
  expect gloss.status() is :unanswered | :unfinished
}
