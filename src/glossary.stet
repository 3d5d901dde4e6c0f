// Shares the allowance among a letter's words, and says how each word's search ended.
import web { Http }
import ./compound { Piece, Splitter }
import ./desk { Desk }
import ./dictionary { Answer, Question }
import ./lookup { Need }
import ./period { Period }
import ./ranking { Reading }
import ./search { Policy, Search }

pub type Finding = meanings(List<Reading>) | compound(List<Piece>) | nothing

pub data Gloss {
  written: Text,
  finding: Finding,
  // Cross-references that led to no meaning.
  loose_ends: List<Text>,
  // What would have been asked next, if the allowance ran out first.
  unasked: Question?,
  // Whether a dictionary failed to answer something that the search asked.
  had_failure: Bool,
}

// A word that's `unfinished` has a meaning, but a better one may have been missed.
pub type Status = found | unfinished | not_found | skipped | unanswered

pub fn Gloss.status(self) -> Status {
  claim (result == :not_found) == (@finding is :nothing and @unasked is none and not @had_failure)
  claim (result == :skipped) == (@finding is :nothing and @unasked is not none)

  if @finding is not :nothing {
    return if @unasked is none and not @had_failure { :found } else { :unfinished }
  }

  if @unasked is not none { :skipped } else if @had_failure { :unanswered } else { :not_found }
}

// All the work on one word. It's only split once every form of the whole word has failed.
type Inquiry { word: Text, whole: Search, splitter: Splitter? = none, need: Need? = none }

fn Inquiry.advance(edit self, answers: Map<Question, Answer>, policy: Policy) {
  if @splitter is none {
    @need = @whole.advance(answers, policy)
    if @need is none and not @whole.has_meaning() { @splitter = Splitter(@word, policy) }
  }

  if edit @splitter is some(splitter) { @need = splitter.advance(answers, policy) }
}

fn Inquiry.finding(self, period: Period) -> Finding {
  if @whole.has_meaning() { return :meanings(@whole.readings(period)) }
  if @splitter is some(splitter) and splitter.pieces() is some(pieces) { return :compound(pieces) }
  :nothing
}

// An open question isn't blamed on the allowance if there was no dictionary left to put it to.
fn Inquiry.gloss(self, period: Period, desk: Desk) -> Gloss {
  is_stranded = @need is not none and desk.has_given_up_on_both()
  Gloss {
    written: @word,
    finding: @finding(period),
    loose_ends: @whole.loose_ends(),
    unasked: if is_stranded { none } else { @need?.question },
    had_failure: is_stranded or @whole.had_failure() or @splitter?.had_failure == true,
  }
}

// A word's place in the queue. At equal cost the words take turns, so that one can't use up the
// allowance while the others wait.
type Turn { cost: Int, round: Int, word: Int }

Turn is Ordered

// Returns a gloss for each word. The next request always goes to the likeliest open question.
pub fn gloss_all(words: [Text], policy: Policy, edit desk: Desk) -> List<Gloss> {
  claim Http.send.calls.size <= old desk.requests_left - desk.requests_left

  var inquiries = words.map(word => Inquiry { word, whole: Search.of_word(word, policy) })
  var queue = Heap<Turn>()
  for word in 0..words.size {
    queue.push(Turn { cost: 0, round: 0, word }, (a, b) => a < b)
  }

  while queue.pop((a, b) => a < b) is some(turn) {
    edit inquiry = inquiries[turn.word]
    if inquiry.need is some(need) and not desk.ask(need.question) { continue }
    inquiry.advance(desk.answers, policy)
    if inquiry.need is some(need) {
      queue.push(Turn { ..turn, cost: need.cost, round: turn.round + 1 }, (a, b) => a < b)
    }
  }

  inquiries.map(inquiry => inquiry.gloss(policy.period, desk))
}
