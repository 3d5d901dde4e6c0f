// Shares the allowance among a letter's words, and says how each word's search ended.
import web { Http }
import ./compound { Piece, Splitter }
import ./desk { Desk }
import ./dictionary { Answer, Question }
import ./lookup { Need }
import ./period { Period }
import ./ranking { Reading }
import ./search { Policy, Search }

pub type Finding = meanings(List<Reading>) | compound(List<Piece>) | nothing

pub data Gloss {
  written: Text,
  finding: Finding,
  // Cross-references that led to no meaning.
  loose_ends: List<Text>,
  // What would have been asked next, if the allowance ran out first.
  unasked: Question?,
  // Whether a dictionary failed to answer something that the search asked.
  had_failure: Bool,
}

// The meanings of the word, or of each of its pieces, are in order.
spec fn Finding.is_ranked(self, period: Period) -> Bool {
  match self {
    :meanings(readings) => ranking.is_ranked(readings, period)
    :compound(pieces) => every piece in pieces { ranking.is_ranked(piece.readings, period) }
    :nothing => true
  }
}

// A meaning counts as exact just when it was reached from the word, or the piece, as it's written.
spec fn Finding.is_labeled_for(self, word: Text) -> Bool {
  match self {
    :meanings(readings) => ranking.is_labeled_for(readings, word)
    :compound(pieces) => every piece in pieces {
      ranking.is_labeled_for(piece.readings, piece.written)
    }
    :nothing => true
  }
}

// A word that's `unfinished` has a meaning, but a better one may have been missed.
pub type Status = found | unfinished | not_found | skipped | unanswered

pub fn Gloss.status(self) -> Status {
  claim (result == :not_found) == (@finding is :nothing and @unasked is none and not @had_failure)
  claim (result == :skipped) == (@finding is :nothing and @unasked is not none)

  if @finding is not :nothing {
    return if @unasked is none and not @had_failure { :found } else { :unfinished }
  }

  if @unasked is not none { :skipped } else if @had_failure { :unanswered } else { :not_found }
}

// All the work on one word. Its whole forms compete with its splits, and whichever could still turn
// out cheaper goes on. Otherwise a long compound's many forms would use up the allowance first.
type Inquiry {
  word: Text,
  whole: Search,
  splitter: Splitter? = none,
  is_split_likelier: Bool = false,
  need: Need? = none,
}
  claim @whole.written == @word
  claim if @splitter is some(splitter) { splitter.word == @word }

fn Inquiry.advance(edit self, answers: Map<Question, Answer>, policy: Policy) {
  claim @word == old @word

  @need = @whole.advance(answers, policy)
  @is_split_likelier = false
  if not @beats_whole_word(policy.split_cost) { return }

  var splitter = @splitter.take() else Splitter(@word, policy)
  split_need = splitter.advance(answers, policy)
  if splitter.least_cost() is some(cost) and @beats_whole_word(cost) {
    @is_split_likelier = true
    @need = split_need
  }

  @splitter = splitter
}

// The whole word wins a tie.
fn Inquiry.beats_whole_word(self, cost: Int) -> Bool {
  cost < @whole.least_cost() or @whole.is_ruled_out()
}

fn Inquiry.finding(self, period: Period) -> Finding {
  claim result.is_labeled_for(@word)

  if @is_split_likelier and @splitter is some(splitter) {
    return if splitter.pieces(period) is some(pieces) { :compound(pieces) } else { :nothing }
  }

  if @whole.has_meaning() { :meanings(@whole.readings(period)) } else { :nothing }
}

// A question is only left open if the allowance ran out, or else both dictionaries were given up
// on.
fn Inquiry.gloss(self, period: Period, ran_out: Bool) -> Gloss {
  claim result.written == @word
  claim if result.finding is :compound(pieces) { compound.letters_of(pieces) == @word.bytes }
  claim result.finding.is_ranked(period) and result.finding.is_labeled_for(@word)
  claim (result.unasked is not none) == (ran_out and @need is not none)
  claim if @need is not none { result.status() is not :found | :not_found }

  is_stranded = @need is not none and not ran_out
  Gloss {
    written: @word,
    finding: @finding(period),
    loose_ends: @whole.loose_ends(),
    unasked: if ran_out { @need?.question } else { none },
    had_failure: is_stranded or @whole.had_failure() or @splitter?.had_failure == true,
  }
}

// A word's place in the queue. At equal cost the words take turns, so that one can't use up the
// allowance while the others wait.
type Turn { cost: Int, round: Int, word: Int }

Turn is Ordered

// Returns a gloss for each word. The next request always goes to the likeliest open question.
pub fn gloss_all(words: [Text], policy: Policy, edit desk: Desk) -> List<Gloss> {
  claim Http.send.calls.size <= old desk.requests_left
  claim dictionary.keeps(desk.answers, old desk.answers)

  // Each word has a gloss under its own spelling, and a compound's pieces spell just that.
  claim result.size == words.size
  claim every at, gloss in result { gloss.written == words[at] }
  claim every gloss in result {
    if gloss.finding is :compound(pieces) { compound.letters_of(pieces) == gloss.written.bytes }
  }

  // Exact entries are above guesses, and within each of the two, the period's meanings are first.
  claim every gloss in result { gloss.finding.is_ranked(policy.period) }

  // What's called exact is the written spelling, and any other form is called a guess.
  claim every gloss in result { gloss.finding.is_labeled_for(gloss.written) }

  // Nothing is blamed on the allowance while some of it is left.
  claim every gloss in result { gloss.unasked is none or desk.requests_left == 0 }

  var inquiries = words.map(word => Inquiry { word, whole: Search.of_word(word, policy) })
  var queue = Heap<Turn>(), ran_out = Set<Int>()
  for word in 0..words.size {
    queue.push(Turn { cost: 0, round: 0, word }, (a, b) => a < b)
  }

  while queue.pop((a, b) => a < b) is some(turn) {
    invariant Http.send.calls.size <= old desk.requests_left - desk.requests_left
    invariant ran_out.is_empty() or desk.requests_left == 0

    edit inquiry = inquiries[turn.word]
    if inquiry.need is some(need) and not desk.ask(need.question) {
      if not desk.has_given_up_on_both() { ran_out.add(turn.word) }
      continue
    }

    inquiry.advance(desk.answers, policy)
    if inquiry.need is some(need) {
      queue.push(Turn { ..turn, cost: need.cost, round: turn.round + 1 }, (a, b) => a < b)
    }
  }

  List.filled_by(words.size, word => inquiries[word].gloss(policy.period, ran_out.has(word)))
}
