// Shares the allowance among a letter's words, and says how each word's search ended.
part proofs/glossary

import web { Http }
import ./absence
import ./compound { Piece, Splitter }
import ./desk { Desk }
import ./dictionary { Answer, Question }
import ./lookup { Need }
import ./period { Period }
import ./ranking { Reading }
import ./search { Policy, Search }

pub type Finding = meanings(List<Reading>) | compound(List<Piece>) | nothing

pub data Gloss {
  written: Text,
  finding: Finding,
  // Cross-references that led to no meaning.
  loose_ends: List<Text>,
  // What would have been asked next, if the allowance ran out first.
  unasked: Question?,
  // Whether a dictionary failed to answer something that the search asked.
  had_failure: Bool,
}

// The meanings of the word, or of each of its pieces, are in order.
spec fn Finding.is_ranked(self, period: Period) -> Bool {
  match self {
    :meanings(readings) => ranking.is_ranked(readings, period)
    :compound(pieces) => every piece in pieces { ranking.is_ranked(piece.readings, period) }
    :nothing => true
  }
}

// A meaning counts as exact just when it was reached from the word, or the piece, as it's written.
spec fn Finding.is_labeled_for(self, word: Text) -> Bool {
  match self {
    :meanings(readings) => ranking.is_labeled_for(readings, word)
    :compound(pieces) => every piece in pieces {
      ranking.is_labeled_for(piece.readings, piece.written)
    }
    :nothing => true
  }
}

// It has found something, but what it shows first isn't an exact entry for the whole word.
spec fn Finding.begins_with_guess(self) -> Bool {
  match self {
    :meanings(readings) => readings.size == 0 or readings[0].form.changes.size > 0
    :compound(_) => true
    :nothing => false
  }
}

// A word that's `unfinished` has a meaning, but a better one may have been missed.
pub type Status = found | unfinished | not_found | skipped | unanswered

pub fn Gloss.status(self) -> Status {
  claim (result == :not_found) == (@finding is :nothing and @unasked is none and not @had_failure)
  claim (result == :skipped) == (@finding is :nothing and @unasked is not none)

  if @finding is not :nothing {
    return if @unasked is none and not @had_failure { :found } else { :unfinished }
  }

  if @unasked is not none { :skipped } else if @had_failure { :unanswered } else { :not_found }
}

// All the work on one word. Its whole forms compete with its splits, and whichever could still turn
// out cheaper goes on. Otherwise a long compound's many forms would use up the allowance first.
type Inquiry {
  word: Text,
  whole: Search,
  splitter: Splitter? = none,
  is_split_likelier: Bool = false,
  need: Need? = none,
  // Whether the allowance was spent when its need's turn came.
  ran_out: Bool = false,
}
  claim @whole.written == @word
  claim if @splitter is some(splitter) { splitter.word == @word }

fn Inquiry.new(word: Text, answers: Map<Question, Answer>, policy: Policy) -> Inquiry {
  claim result.word == word and not result.ran_out
  claim if result.has_met_failure() { dictionary.has_failure(answers) }
  claim result.is_thorough(answers, policy) and result.is_up_to_date()

  var inquiry = Inquiry { word, whole: Search.of_word(word, policy) }
  inquiry.advance(answers, policy)
  inquiry
}

fn Inquiry.advance(edit self, answers: Map<Question, Answer>, policy: Policy) {
  proved require @is_thorough(answers, policy)
  claim @word == old @word and @ran_out == old @ran_out
  claim @is_thorough(answers, policy) and @is_up_to_date()
  claim if @has_met_failure() {
    (old self).has_met_failure() or dictionary.has_failure(answers)
  }

  @need = @whole.advance(answers, policy)
  @is_split_likelier = false
  if not @beats_whole_word(policy.split_cost) { return }

  var splitter = @splitter.take() else Splitter(@word, policy)
  split_need = splitter.advance(answers, policy)
  if splitter.least_cost() is some(cost) and @beats_whole_word(cost) {
    @is_split_likelier = true
    @need = split_need
  }

  @splitter = splitter
}

// The whole word wins a tie.
fn Inquiry.beats_whole_word(self, cost: Int) -> Bool {
  cost < @whole.least_cost() or @whole.is_ruled_out()
}

// If the likelier search was cut short with nothing to show, the other one's finding still counts.
fn Inquiry.finding(self, period: Period) -> Finding {
  claim result.is_labeled_for(@word)

  prefers_split = @is_split_likelier or not @whole.has_meaning()
  if prefers_split and @splitter is some(splitter) and splitter.pieces(period) is some(pieces) {
    return :compound(pieces)
  }

  if @whole.has_meaning() { :meanings(@whole.readings(period)) } else { :nothing }
}

// A question is only left open if the allowance ran out, or else both dictionaries were given up
// on.
fn Inquiry.gloss(self, period: Period) -> Gloss {
  claim result.written == @word
  claim if result.finding is :compound(pieces) { compound.letters_of(pieces) == @word.bytes }
  claim result.finding.is_ranked(period) and result.finding.is_labeled_for(@word)
  claim if @is_up_to_date() and result.finding.begins_with_guess() and not result.had_failure {
    @has_passed_written_form()
  }

  // However its searches end, a word has a gloss if either of them has found one.
  claim (result.finding is not :nothing)
    == (@whole.has_meaning() or (@splitter is some(splitter) and splitter.has_split()))

  claim result.unasked == if @ran_out { @need?.question } else { none }
  claim if result.had_failure { @has_met_failure() or (@need is not none and not @ran_out) }
  claim if @need is not none { result.status() is not :found | :not_found }
  claim if @is_up_to_date() and result.status() == :not_found { @is_exhausted() }

  is_stranded = @need is not none and not @ran_out
  Gloss {
    written: @word,
    finding: @finding(period),
    loose_ends: @whole.loose_ends(),
    unasked: if @ran_out { @need?.question } else { none },
    had_failure: is_stranded or @whole.had_failure() or @splitter?.had_failure == true,
  }
}

// A word's place in the queue. At equal cost the words take turns, so that one can't use up the
// allowance while the others wait.
type Turn { cost: Int, round: Int, word: Int }

Turn is Ordered

// Returns a gloss for each word. The next request always goes to the likeliest open question.
pub fn gloss_all(words: [Text], policy: Policy, edit desk: Desk) -> List<Gloss> {
  claim Http.send.calls.size <= old desk.requests_left
  claim dictionary.keeps(desk.answers, old desk.answers)

  // Each word has a gloss under its own spelling, and a compound's pieces spell just that.
  claim result.size == words.size
  claim every at, gloss in result { gloss.written == words[at] }
  claim every gloss in result {
    if gloss.finding is :compound(pieces) { compound.letters_of(pieces) == gloss.written.bytes }
  }

  // Exact entries are above guesses, and within each of the two, the period's meanings are first.
  claim every gloss in result { gloss.finding.is_ranked(policy.period) }

  // What's called exact is the written spelling, and any other form is called a guess.
  claim every gloss in result { gloss.finding.is_labeled_for(gloss.written) }

  // Unless a dictionary failed, a guess or a split never takes the place of an exact entry.
  claim every gloss in result {
    if gloss.finding.begins_with_guess() and not gloss.had_failure {
      absence.has_no_exact_entry(gloss.written, desk.answers)
    }
  }

  // A word is only called not found if both dictionaries answered for each of its forms, and for
  // all that those refer to, and had no meaning. The same goes for a piece of each way to split it.
  claim every gloss in result {
    if gloss.status() == :not_found {
      absence.word_scope(gloss.written, policy).is_absent(desk.answers)
        and absence.has_no_split(gloss.written, policy, desk.answers)
    }
  }

  // Nothing is blamed on the allowance while some of it is left, or for a question that has an
  // answer. Nothing is blamed on a dictionary unless one has failed.
  claim every gloss in result {
    if gloss.unasked is some(question) {
      desk.requests_left == 0 and not desk.answers.has(question)
    }
  }

  claim every gloss in result {
    if gloss.had_failure {
      dictionary.has_failure(desk.answers) or desk.has_given_up_on_both()
    }
  }

  var inquiries = words.map(word => Inquiry(word, desk.answers, policy))
  take_turns(edit inquiries, policy, edit desk)
  prove every inquiry in inquiries {
    if inquiry.is_exhausted() {
      absence.word_scope(inquiry.word, policy).is_absent(desk.answers)
        and absence.has_no_split(inquiry.word, policy, desk.answers)
    }
  } by {
    not_found_is_absent(inquiry, desk.answers, policy)
  }

  prove every inquiry in inquiries {
    if inquiry.has_passed_written_form() { absence.has_no_exact_entry(inquiry.word, desk.answers) }
  } by {
    guess_hides_no_exact_entry(inquiry, desk.answers, policy)
  }

  inquiries.map(inquiry => inquiry.gloss(policy.period))
}

// Goes on until no question is left that can be asked.
fn take_turns(edit inquiries: List<Inquiry>, policy: Policy, edit desk: Desk) {
  proved require every inquiry in inquiries { inquiry.is_fair_to(desk) }
  proved require all_are_sound(inquiries, desk.answers, policy)
  claim all_are_sound(inquiries, desk.answers, policy)
  claim Http.send.calls.size <= old desk.requests_left
  claim dictionary.keeps(desk.answers, old desk.answers)
  claim inquiries.size == old inquiries.size
  claim every at, inquiry in inquiries { inquiry.word == (old inquiries)[at].word }
  claim every inquiry in inquiries { inquiry.is_fair_to(desk) and inquiry.has_had_its_turns(desk) }

  var queue = Heap<Turn>()
  for word, inquiry in inquiries {
    invariant every at in 0..word {
      inquiries[at].need is none or any waiting in queue.items() { waiting.word == at }
    }

    need = inquiry.need else continue
    queue.push(Turn { cost: need.cost, round: 0, word }, (a, b) => a < b)
  }

  while queue.pop((a, b) => a < b) is some(turn) {
    invariant Http.send.calls.size <= old desk.requests_left - desk.requests_left
    invariant every inquiry in inquiries { inquiry.is_fair_to(desk) }
    invariant every at, inquiry in inquiries {
      inquiry.has_had_its_turns(desk) or any waiting in queue.items() { waiting.word == at }
    }

    invariant all_are_sound(inquiries, desk.answers, policy)

    need = inquiries[turn.word].need else panic("only a word with a question waits for a turn")
    spec earlier = desk.answers
    is_answered = desk.ask(need.question)
    proof all_stay_sound(inquiries, policy, earlier, desk.answers)

    // Even if its question stays open, it can use the answers that other words got while it waited.
    edit inquiry = inquiries[turn.word]
    inquiry.advance(desk.answers, policy)
    is_stuck = not is_answered and inquiry.need == need
    inquiry.ran_out = is_stuck and not desk.has_given_up_on_both()
    if not is_stuck and inquiry.need is some(next) {
      queue.push(Turn { ..turn, cost: next.cost, round: turn.round + 1 }, (a, b) => a < b)
    }
  }
}
