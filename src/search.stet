// The search for the meanings of one word, or of one piece of a compound: first as it's written,
// and then in its guessed forms.
part proofs/search

import ./absence { Scope }
import ./dictionary { Answer, Dictionary, Question, Sense }
import ./forms { Forms }
import ./letter
import ./lookup { Lookup, Need }
import ./period { Period }
import ./ranking { Reading }
import ./rules { Cost, Kind, Rule }

pub type LetterCount = Size where it >= 1

pub const default_split_cost = 3
pub const default_min_piece = 3

// What the translator chose. The options in main.stet explain each field.
pub data Policy {
  period: Period,
  rules: List<Rule>,
  max_cost: Int? = none,
  split_cost: Cost = default_split_cost,
  min_piece: LetterCount = default_min_piece,
}

pub type Search {
  pub readonly written: Text,
  pub readonly scope: ProofOnly<Scope>,
  forms: Forms,
  min_letters: Int,
  // Only the last of these can be unfinished.
  lookups: List<Lookup> = [],
  // The cost of the first form that had a meaning which the writer could have meant.
  settled_at: Int? = none,
  is_out_of_forms: Bool = false,
}
  claim @forms.key == letter.unbroken_key(@written)
  claim every lookup in @lookups { lookup.form.is_labeled_for(@forms.key) }
  claim @settled_at is none or @has_meaning()
  claim every method { @written == old @written and identical(@scope, old @scope) }

pub fn Search.of_word(word: Str, policy: Policy) -> Search {
  claim result.written == word
  claim identical(result.scope, absence.word_scope(result.written, policy))
  claim every answers: Map<Question, Answer> { result.is_thorough(answers) }

  Search {
    written: word,
    scope: proof_only(absence.word_scope(word, policy)),
    forms: Forms(letter.unbroken_key(word), policy.rules, :ending, policy.max_cost),
    min_letters: 1,
  }
}

pub fn Search.of_piece(piece: Str, is_last: Bool, policy: Policy) -> Search {
  claim result.written == piece
  claim identical(result.scope, absence.piece_scope(result.written, is_last, policy))
  claim every answers: Map<Question, Answer> { result.is_thorough(answers) }

  end: Kind = if is_last { :ending } else { :link }
  forms = Forms(letter.unbroken_key(piece), policy.rules, end, policy.max_cost)
  Search {
    written: piece,
    scope: proof_only(absence.piece_scope(piece, is_last, policy)),
    forms,
    min_letters: policy.min_piece,
  }
}

// Returns none once the search is finished.
pub fn Search.advance(edit self, answers: Map<Question, Answer>, policy: Policy) -> Need? {
  proved require @is_thorough(answers)
  claim @is_thorough(answers)

  claim result is not none or @has_meaning() or @is_ruled_out()
  claim if (old self).has_meaning() { @has_meaning() }
  claim if (old self).had_failure() { @had_failure() }
  claim if @had_failure() { (old self).had_failure() or dictionary.has_failure(answers) }

  loop {
    invariant @is_thorough(answers)
    invariant if (old self).has_meaning() { @has_meaning() }
    invariant if (old self).had_failure() { @had_failure() }
    invariant if @had_failure() { (old self).had_failure() or dictionary.has_failure(answers) }

    if edit @lookups.last() is some(lookup) {
      if lookup.advance(answers) is some(need) { return need }
      if lookup.readings.any(reading => reading.fit(policy.period) is not :outside(_)) {
        @settled_at = lookup.form.cost
      }
    }

    proof forms.gives_first_or_later(@forms)
    form = @forms.next() else {
      @is_out_of_forms = true
      return none
    }

    // Forms that are just as likely are still tried, so that the order of the rules can't decide.
    if @settled_at is some(cost) and form.cost > cost { return none }
    if letter.letter_offsets(form.text).size >= @min_letters { @lookups.push(Lookup(form)) }
  }
}

pub fn Search.has_meaning(self) -> Bool { @lookups.any(lookup => not lookup.readings.is_empty()) }

pub fn Search.is_ruled_out(self) -> Bool { @is_out_of_forms and not @has_meaning() }

// Returns the cost of the first form that had a meaning, or else of the latest that was tried.
pub fn Search.least_cost(self) -> Int {
  claim if @lookups.size == 0 or @has_exact_meaning() { result == 0 }
  claim if @lookups.size == 1 { result == @lookups[0].form.cost }

  var cost = 0
  for lookup in @lookups {
    cost = lookup.form.cost
    if not lookup.readings.is_empty() { break }
  }

  cost
}

// Whether it has a meaning, and has gone on to less likely forms in the hope of a better date.
pub fn Search.is_past_first_meaning(self) -> Bool {
  claim if result { @has_meaning() }

  @lookups.last() is some(lookup) and lookup.form.cost > @least_cost()
}

pub fn Search.had_failure(self) -> Bool { @lookups.any(lookup => lookup.had_failure) }

// Returns the headwords that entries referred to, where that hasn't led to any meaning.
pub fn Search.loose_ends(self) -> List<Text> {
  fruitless = @lookups.filter(lookup => lookup.readings.is_empty())
  Set.of(fruitless.flat_map(lookup => lookup.referred_to)).keys()
}

// Returns the meanings that have been found so far, best first.
pub fn Search.readings(self, period: Period) -> List<Reading> {
  claim ranking.is_ranked(result, period)
  claim ranking.is_labeled_for(result, @written)
  claim if @has_exact_meaning() { result.first() is some(best) and best.form.changes.size == 0 }

  // No meaning is lost, or shown as less likely than it is.
  claim every lookup in @lookups {
    every reading in lookup.readings {
      any shown in result { stands_for(shown, reading) }
    }
  }

  ranking.rank(best_routes(@lookups.flat_map(lookup => lookup.readings)), period)
}

spec fn stands_for(kept: Reading, reading: Reading) -> Bool {
  kept.dictionary == reading.dictionary
    and kept.headword == reading.headword
    and kept.sense == reading.sense
    and kept.form.cost <= reading.form.cost
}

// References can lead from several forms to the same meaning. This keeps the cheapest way to each.
fn best_routes(readings: [Reading]) -> List<Reading> {
  claim every kept in result { readings.has(kept) }
  claim every reading in readings {
    any kept in result { stands_for(kept, reading) }
  }

  var best = Map<(Dictionary, Text, Sense), Reading>()
  cheapest_first = readings.sorted_by(each => (each.form.cost, each.references.size))
  for at, reading in cheapest_first {
    invariant every meaning, kept in best {
      readings.has(kept)
        and meaning == (kept.dictionary, kept.headword, kept.sense)
        and every later in at..cheapest_first.size {
          kept.form.cost <= cheapest_first[later].form.cost
        }
    }

    invariant every done in cheapest_first[..at] {
      best.get((done.dictionary, done.headword, done.sense)) is some(kept)
        and stands_for(kept, done)
    }

    meaning = (reading.dictionary, reading.headword, reading.sense)
    if not best.has(meaning) { best[meaning] = reading }
  }

  best.values()
}
