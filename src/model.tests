// Compares whole searches with a slow model, in a language so small that its words often overlap.
import ./dictionary { Entry, Sense }
import ./glossary { Gloss }
import ./letter
import ./period { Year }
import ./ranking { Reading }
import ./report
import ./search { Policy }
import ./shelf { Shelf, policy_of }

table Syllable | text: Str {
  ta           | "ta"
  tha          | "tha"
  tas          | "tas"
  thas         | "thas"
  tae          | "tae"
  ue           | "üe"
  tata         | "tata"
}

// When a meaning was in use. For a letter of 1794, these are in order, best first.
table Dating | from: Year? | to: Year? | ends_guessing: Bool {
  current    | 1700        | 1794      | true
  undated    | none        | none      | true
  later      | 1795        | none      | false
  earlier    | 1400        | 1500      | false
}

type Word { first: Syllable, second: Syllable?, third: Syllable? }

// An entry without a dating has no meaning. The others' meanings are their positions in the list.
type Draft { headword: Syllable, is_modern: Bool, dating: Dating?, see: Syllable? }

fn Word.text(self) -> Text { "{@first.text}{@second?.text else ""}{@third?.text else ""}" }

fn shelf_of(drafts: [Draft]) -> Shelf {
  var shelf = Shelf {}
  for at, draft in drafts {
    var entry = Entry { headword: draft.headword.text }
    if draft.see is some(target) { entry.see.push(target.text) }
    if draft.dating is some(dating) {
      entry.senses.push(Sense { meaning: "{at}", from: dating.from, to: dating.to })
    }

    if draft.is_modern { shelf.modern.push(entry) } else { shelf.historical.push(entry) }
  }

  shelf
}

// The model has these rules and numbers built in.
fn policy() -> Policy {
  rules_text = "spelling th t 1\nending s - 1\nending e - 3\nlink s - 5"
  Policy { ..policy_of(rules_text), split_cost: 2, min_piece: 2 }
}

// ## The model

fn respellings(word: Str) -> List<(Text, Int)> {
  (front, some(back)) = word.cut_text("th") else return [(word, 0)]
  var ways = List<(Text, Int)>()
  for (rest, cost) in respellings(back) {
    ways.push(("{front}th{rest}", cost))
    ways.push(("{front}t{rest}", cost + 1))
  }

  ways
}

fn forms_of(text: Str, is_last: Bool) -> List<(Text, Int)> {
  suffixes: List<(Text, Int)> = if is_last { [("s", 1), ("e", 3)] } else { [("s", 5)] }
  var forms = respellings(text)
  for (form, cost) in copy forms {
    for (suffix, extra) in suffixes {
      if form.strip_suffix(suffix) is some(stem) { forms.push((stem, cost + extra)) }
    }
  }

  forms
}

// Returns each headword that a form leads to, with the fewest references that it takes.
fn reach(form: Str, drafts: [Draft]) -> Map<Text, Int> {
  var steps = Map.of_pairs([("{form}", 0)])
  for count in 0..Syllable.all.size {
    for draft in drafts {
      is_followed = steps.get(draft.headword.text) == count and (count == 0 or draft.dating is none)
      if is_followed and draft.see is some(target) and not steps.has(target.text) {
        steps[target.text] = count + 1
      }
    }
  }

  steps
}

// A way to a meaning, which is that of the draft at `draft`.
type Way { draft: Int, dating: Dating, cost: Int, references: Int }

fn Way.rank(self) -> (Bool, Int, Int, Int) { (@cost > 0, Int(@dating), @cost, @references) }

fn all_ways(text: Str, is_last: Bool, drafts: [Draft]) -> List<Way> {
  var ways = List<Way>()
  for (form, cost) in forms_of(text, is_last) {
    steps = reach(form, drafts)
    for at, draft in drafts {
      if draft.dating is some(dating) and steps.get(draft.headword.text) is some(references) {
        ways.push(Way { draft: at, dating, cost, references })
      }
    }
  }

  ways
}

// Returns the best way to each meaning that's reached before guessing stops.
fn ways_to_show(text: Str, is_last: Bool, drafts: [Draft]) -> List<Way> {
  var ways = all_ways(text, is_last, drafts)
  if ways.filter(way => way.dating.ends_guessing).map(way => way.cost).min() is some(limit) {
    ways.retain(way => way.cost <= limit)
  }

  var best = List<Way>()
  for way in ways.sorted_by(each => each.rank()) {
    if not best.any(each => each.draft == way.draft) { best.push(way) }
  }

  best
}

// Returns what's referred to in vain by the forms that are tried before guessing stops.
fn loose_ends_of(text: Str, is_last: Bool, drafts: [Draft]) -> Set<Text> {
  ways = all_ways(text, is_last, drafts)
  limit = ways.filter(way => way.dating.ends_guessing).map(way => way.cost).min()
  var headwords = Set<Text>()
  for (form, cost) in forms_of(text, is_last) {
    if limit is some(most) and cost > most { continue }
    steps = reach(form, drafts)
    if drafts.any(draft => draft.dating is not none and steps.has(draft.headword.text)) { continue }
    headwords.extend(steps.keys().filter(headword => headword != form))
  }

  headwords
}

fn cost_in_one_piece(text: Str, is_last: Bool, drafts: [Draft]) -> Int? {
  all_ways(text, is_last, drafts).map(way => way.cost).min()
}

fn cost_in_any_pieces(text: Str, drafts: [Draft]) -> Int? {
  var costs = List<Int>()
  if cost_in_one_piece(text, true, drafts) is some(cost) { costs.push(cost) }
  for count in 1..text.char_count() {
    front = text.first_chars(count)
    front_cost = cost_in_one_piece(front, false, drafts) else continue
    back_cost = cost_in_any_pieces(text[front.size..], drafts) else continue
    costs.push(front_cost + 2 + back_cost)
  }

  costs.min()
}

// Notes the least that each form could cost, as a form of `text` or of one of its pieces. `spent`
// is for the pieces before it.
fn note_prices(text: Str, spent: Int, drafts: [Draft], edit prices: Map<Text, Int>) {
  for count in 1..=text.char_count() {
    piece = text.first_chars(count)
    is_last = piece == text
    base = if is_last { spent } else { spent + 2 }
    for (form, cost) in forms_of(piece, is_last) {
      prices[form] = min(base + cost, prices.get(form) else base + cost)
    }

    if not is_last and cost_in_one_piece(piece, false, drafts) is some(cost) {
      note_prices(text[piece.size..], base + cost, drafts, edit prices)
    }
  }
}

// ## Comparing a search with it

fn least_cost(readings: [Reading]) -> Int {
  readings.map(reading => reading.form.cost).min() else panic("a finding has no meaning")
}

fn Gloss.cost(self) -> Int? {
  match @finding {
    :meanings(readings) => least_cost(readings)
    :compound(pieces) => pieces.sum(piece => least_cost(piece.readings)) + 2 * (pieces.size - 1)
    :nothing => none
  }
}

// Returns the way that a reading says it was reached, after checking that it's a real one.
fn way_of(reading: Reading, text: Str, is_last: Bool, drafts: [Draft]) -> Way {
  at = reading.sense.meaning.to_int() else panic("a meaning was made up")
  draft = drafts[at]
  expect reading.headword == draft.headword.text
  expect (reading.dictionary == :modern) == draft.is_modern
  expect reading.is_guess() == (reading.form.text != text)
  expect forms_of(text, is_last).has((reading.form.text, reading.form.cost))

  var headword = reading.form.text
  for target in reading.references {
    expect drafts.any(each => each.headword.text == headword and each.see?.text == target)
    headword = target
  }

  expect headword == reading.headword
  dating = draft.dating else panic("a meaning was made up")
  Way { draft: at, dating, cost: reading.form.cost, references: reading.references.size }
}

fn expect_meanings(readings: [Reading], text: Str, is_last: Bool, drafts: [Draft]) {
  shown = readings.map(reading => way_of(reading, text, is_last, drafts))
  expected = ways_to_show(text, is_last, drafts)

  // Meanings that tie may come in either order.
  expect shown.sorted_by(way => way.draft) == expected.sorted_by(way => way.draft)
  expect shown.map(way => way.rank()) == expected.map(way => way.rank())
}

fn expect_gloss(gloss: Gloss, word: Str, drafts: [Draft]) {
  expected = cost_in_any_pieces(word, drafts)
  expect gloss.cost() == expected
  expect gloss.status() == if expected is none { :not_found } else { :found }
  if gloss.finding is :meanings(readings) { expect_meanings(readings, word, true, drafts) }
  if gloss.finding is :compound(pieces) {
    expect pieces.map(piece => piece.written).join("") == word
    expect cost_in_one_piece(word, true, drafts) != expected
    for at, piece in pieces {
      expect_meanings(piece.readings, piece.written, at == pieces.size - 1, drafts)
    }
  }
}

test "with enough requests, a word has just the model's meanings, as cheaply and in its order" (
  drafts: [Draft; 8],
  words: [Word; 3],
) {
  run = shelf_of(drafts).run(words.map(word => word.text()).join(" "), policy())
  for at, gloss in run.glosses { expect_gloss(gloss, words[at].text(), drafts) }
}

fn expect_loose_ends(gloss: Gloss, drafts: [Draft]) {
  expected: List<Set<Text>> = match gloss.finding {
    :meanings(_) => [loose_ends_of(gloss.written, true, drafts)]
    :compound(pieces) => List.filled_by(
      pieces.size,
      at => loose_ends_of(pieces[at].written, at == pieces.size - 1, drafts),
    )
    :nothing => return
  }

  indent = if gloss.finding is :compound(_) { "      " } else { "    " }
  var printed = List<Set<Text>>()
  text = report.render(letter.parse(gloss.written), [gloss], policy().period)
  for row in text.lines() {
    headwords = row.strip_prefix("{indent}referred to ") else continue
    printed.push(Set.of(headwords.cut_text(", without").0.split_text(", ").map(each => "{each}")))
  }

  expect printed == expected.filter(headwords => not headwords.is_empty())
}

test "each word and piece with a meaning is printed with its references that led nowhere" (
  drafts: [Draft; 8],
) {
  words = Syllable.all.flat_map(front => Syllable.all.map(back => front.text + back.text))
    + Syllable.all.map(each => "{each.text}")
  for gloss in shelf_of(drafts).run(words.join(" "), policy()).glosses {
    expect_loose_ends(gloss, drafts)
  }
}

// Returns a shelf for each way to date these headwords' entries, or to leave them without meanings.
fn all_datings(headwords: [Syllable]) -> List<List<Draft>> {
  headword = headwords.first() else return [[]]
  choices: List<Dating?> = [none, :current, :undated, :later, :earlier]
  all_datings(headwords[1..]).flat_map(
    rest => choices.map(dating => rest + [Draft { headword, is_modern: true, dating, see: none }])
  )
}

// Drawn shelves seldom have a meaning for each form of one word, or for two forms that tie.
test "guessing stops where the model's does, however a word's forms are dated" {
  word = each("thas", "thasüe", "üethas")
  for dated in all_datings([:thas, :tas, :tha, :ta]) {
    drafts = dated + [Draft { headword: :ue, is_modern: false, dating: :undated, see: none }]
    expect_gloss(shelf_of(drafts).run(word, policy()).glosses[0], word, drafts)
  }
}

// References are left out, since a form's are all followed before its word's next guess is made.
test "no request goes to an unlikely form while a word's likelier meaning is still missing" (
  drawn: [Draft; 8],
  words: [Word; 2],
) {
  drafts = drawn.map(draft => Draft { ..draft, see: none })
  spellings = words.map(word => word.text())
  var prices = Map<Text, Int>(), highest = 0
  for word in spellings { note_prices(word, 0, drafts, edit prices) }

  for sent, request in shelf_of(drafts).run(spellings.join(" "), policy()).asked {
    price = prices.get(request.cut(' ').1 else "") else panic("no rule makes \"{request}\"")
    if price <= highest { continue }
    highest = price
    for gloss in shelf_of(drafts).run(spellings.join(" "), policy(), sent).glosses {
      if cost_in_any_pieces(gloss.written, drafts) is some(cost) and cost < price {
        expect gloss.cost() == cost
      }
    }
  }
}

test "a smaller allowance only cuts the search short, and never changes a verdict" (
  drafts: [Draft; 8],
  words: [Word; 3],
  cut: u8,
) {
  spellings = words.map(word => word.text())
  full = shelf_of(drafts).run(spellings.join(" "), policy())
  expect Set.of(full.asked).size == full.asked.size

  as_written =
    Set.of(spellings.map(word => "historical {word}") + spellings.map(word => "modern {word}"))
  expect Set.of(full.asked[..as_written.size]) == as_written

  allowance = Int(cut) % (full.asked.size + 1)
  short = shelf_of(drafts).run(spellings.join(" "), policy(), allowance)
  expect short.asked == full.asked[..allowance]
  expect short.glosses.any(gloss => gloss.unasked is not none) == (allowance < full.asked.size)
  for at, gloss in short.glosses {
    expect gloss == full.glosses[at] or gloss.status() is :skipped | :unfinished
  }
}

test "a run that's cut short shows all that a fresh search would make of the answers it paid for" (
  drafts: [Draft; 8],
  words: [Syllable; 4],
) {
  // Splits come before respellings, whose answers then arrive through the modern words.
  splits_first = Policy { ..policy_of("spelling th t 4\nending s - 1"), min_piece: 1 }
  spellings = words.flat_map(word => ["{word.text}", word.text.replace("th", "t")])
  for allowance in 0..24 {
    short = shelf_of(drafts).run(spellings.join(" "), splits_first, allowance)
    var desk = short.desk
    expect short.glosses == glossary.gloss_all(spellings, splits_first, edit desk)
  }
}

test "a failed request never turns a word into one that's not found" (
  drafts: [Draft; 8],
  word: Word,
  choice: u8,
) {
  full = shelf_of(drafts).run(word.text(), policy())
  refused = full.asked[Int(choice) % full.asked.size]
  gloss = shelf_of(drafts).run(word.text(), policy(), refused: [refused]).glosses[0]
  expect gloss.status() is :unanswered | :unfinished
}
