// Shares the allowance among a letter's words, and says how each word's search ended.
import web { Http }
import ./desk { Desk }
import ./dictionary { Question }
import ./search { Finding, Policy, Search }

pub data Gloss {
  written: Text,
  finding: Finding,
  // Cross-references that led to no meaning.
  loose_ends: List<Text>,
  // What would have been asked next, if the allowance ran out first.
  unasked: Question?,
  // Whether a dictionary failed to answer something that the search asked.
  had_failure: Bool,
}

// A word that's `unfinished` has a meaning, but a better one may have been missed.
pub type Status = found | unfinished | not_found | skipped | unanswered

pub fn Gloss.status(self) -> Status {
  claim (result == :not_found) == (@finding is :nothing and @unasked is none and not @had_failure)
  claim (result == :skipped) == (@finding is :nothing and @unasked is not none)

  if @finding is not :nothing {
    return if @unasked is none and not @had_failure { :found } else { :unfinished }
  }

  if @unasked is not none { :skipped } else if @had_failure { :unanswered } else { :not_found }
}

// A search's place in the queue. At equal cost the words take turns, so that one can't use up
// the allowance while the others wait.
type Turn { cost: Int, round: Int, word: Int }

Turn is Ordered

// Returns a gloss for each word. The next request always goes to the likeliest open question.
pub fn gloss_all(words: [Text], policy: Policy, edit desk: Desk) -> List<Gloss> {
  claim Http.send.calls.size <= old desk.requests_left - desk.requests_left

  var searches = words.map(word => Search(word, policy))
  var unasked = List<Question?>(), queue = Heap<Turn>()
  for word in 0..words.size {
    unasked.push(none)
    queue.push(Turn { cost: 0, round: 0, word }, (a, b) => a < b)
  }

  while queue.pop((a, b) => a < b) is some(turn) {
    if unasked[turn.word] is some(question) and not desk.ask(question) { continue }
    need = searches[turn.word].advance(desk.answers, policy)
    unasked[turn.word] = need?.question
    if need is some(next) {
      queue.push(Turn { ..turn, cost: next.cost, round: turn.round + 1 }, (a, b) => a < b)
    }
  }

  List.filled_by(words.size, word => Gloss {
    written: searches[word].written,
    finding: searches[word].finding(policy.period),
    loose_ends: searches[word].loose_ends(),
    unasked: unasked[word],
    had_failure: searches[word].had_failure(),
  })
}
