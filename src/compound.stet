// Splits a word into pieces that the dictionaries know. This is Dijkstra's search for the cheapest
// path from the word's start to its end, where each edge is a piece that has to be searched for.
part proofs/compound

import ./absence
import ./dictionary { Answer, Question }
import ./letter
import ./lookup { Need }
import ./period { Period }
import ./ranking { Reading }
import ./search { Policy, Search }

// A piece keeps any linking letters, so "Sonnenschein" is "Sonnen" and "schein".
pub data Piece { written: Text, readings: List<Reading>, loose_ends: List<Text> }

pub spec fn letters_of(pieces: [Piece]) -> [u8] { pieces.flat_map(piece => piece.written.bytes) }

// A possible piece, from one letter up to another. `base_cost` is for the pieces before it and for
// the cuts, and `cost` adds the least that the piece's own form can cost.
type Candidate { start: Int, end: Int, base_cost: Int, cost: Int }

// A piece that has a meaning. `start` is a byte offset, and `cost` is its candidate's.
type Found { start: Int, cost: Int, search: Search }

pub type Splitter {
  pub readonly word: Text,
  // The byte offset of each letter, and then of the word's end.
  offsets: List<Int>,
  queue: Heap<Candidate> = Heap(),
  // The unfinished searches, by the byte offsets of their pieces.
  searches: Map<(Int, Int), Search> = Map(),
  // The last piece of the cheapest way to each byte offset that has been reached.
  reached: Map<Int, Found> = Map(),
  pub readonly had_failure: Bool = false,
}
  claim if absence.cut_offsets(@word) is some(offsets) { @offsets == offsets }
  claim @offsets.last() == @word.size
  claim every later in 0..@offsets.size {
    every at in 0..later { @offsets[at] < @offsets[later] }
  }
  claim every span, search in @searches { absence.is_part(search.written, @word, span.0, span.1) }
  claim every end, found in @reached {
    absence.is_part(found.search.written, @word, found.start, end)
  }
  claim every method { @word == old @word }

pub fn Splitter.new(word: Str, policy: Policy) -> Splitter {
  claim result.word == word and not result.has_met_failure()
  claim every answers: Map<Question, Answer> { result.is_thorough(answers, policy) }

  var splitter = Splitter { word, offsets: letter.letter_offsets(word) + [word.size] }
  splitter.propose_from(0, 0, policy)
  splitter
}

fn Splitter.letter_count(self) -> Int { @offsets.size - 1 }

// At equal cost it saves requests to finish a split that's begun, and to cut near the middle.
fn Candidate.order(self, letter_count: Int) -> (Int, Int, Int, Int) {
  (@cost, -@start, (2 * @end - @start - letter_count).abs(), @end)
}

fn Splitter.enqueue(edit self, candidate: Candidate) {
  claim @is_queued(candidate.start, candidate.end)
  claim every each in old @queue.items() { @is_queued(each.start, each.end) }

  count = @letter_count()
  @queue.push(candidate, (a, b) => a.order(count) < b.order(count))
}

fn Splitter.dequeue(edit self) -> Candidate? {
  claim result is not none or @is_idle()
  claim every each in old @queue.items() { result == each or @is_queued(each.start, each.end) }

  count = @letter_count()
  @queue.pop((a, b) => a.order(count) < b.order(count))
}

fn Splitter.propose_from(edit self, start: Int, cost: Int, policy: Policy) {
  claim every each in old @queue.items() { @is_queued(each.start, each.end) }
  claim every end in 0..@offsets.size {
    if is_piece(start, end, @offsets.size - 1, policy) { @is_queued(start, end) }
  }

  // The whole word isn't a piece, and has been searched for already.
  if start > 0 {
    @enqueue(Candidate { start, end: @letter_count(), base_cost: cost, cost })
  }

  cost_with_cut = cost + policy.split_cost
  for end in start + policy.min_piece..=@letter_count() - policy.min_piece {
    @enqueue(Candidate { start, end, base_cost: cost_with_cut, cost: cost_with_cut })
  }
}

// Returns none once it has finished with a split, or has ruled them all out.
pub fn Splitter.advance(edit self, answers: Map<Question, Answer>, policy: Policy) -> Need? {
  proved require @is_thorough(answers, policy)
  claim @is_thorough(answers, policy)
  claim if @has_met_failure() {
    (old self).has_met_failure() or dictionary.has_failure(answers)
  }

  claim result is not none or @is_idle()

  loop {
    invariant @is_thorough(answers, policy)
    invariant if @has_met_failure() {
      (old self).has_met_failure() or dictionary.has_failure(answers)
    }

    candidate = @dequeue() else return @improve_pieces(answers, policy)
    (start, end) = (@offsets[candidate.start], @offsets[candidate.end])
    span = (start, end)
    is_last = end == @word.size
    var search =
      @searches.swap_remove(span) else Search.of_piece(@word[start..end], is_last, policy)
    if @reached.get(end) is some(found) and found.start != start { continue }

    need = search.advance(answers, policy)
    proof ruled_out_is_absent(search, @word, start, end, policy, answers)
    if search.had_failure() { @had_failure = true }
    cost = candidate.base_cost + search.least_cost()
    if cost > candidate.cost {
      @searches[span] = search
      @enqueue(Candidate { ..candidate, cost })
      continue
    }

    if need is some(next) and not search.is_past_first_meaning() {
      // The split counts from its last piece's first meaning on, in case the allowance ends here.
      if is_last and search.has_meaning() { @reached[end] = Found { start, cost, search } }
      @searches[span] = search
      @enqueue(candidate)
      return Need { ..next, cost: candidate.base_cost + next.cost }
    }

    if not search.has_meaning() { continue }
    @reached[end] = Found { start, cost, search }
    if is_last { @queue.clear() } else { @propose_from(candidate.end, cost, policy) }
  }
}

// Guessing goes on for a piece whose meanings are all from another time, but only once its split is
// found. Any sooner, those unlikely guesses would hold up the likelier questions about the word.
fn Splitter.improve_pieces(edit self, answers: Map<Question, Answer>, policy: Policy) -> Need? {
  proved require @is_thorough(answers, policy)
  claim @is_thorough(answers, policy)
  claim if @has_met_failure() {
    (old self).has_met_failure() or dictionary.has_failure(answers)
  }

  split_cost = try @reached.get(@word.size)?.cost
  var needs = List<Need>(), end = @word.size
  while end > 0 {
    invariant @is_thorough(answers, policy)

    edit found = @reached.get(end) else panic("a split has no gaps")
    if found.search.advance(answers, policy) is some(need) {
      needs.push(Need { ..need, cost: split_cost - found.search.least_cost() + need.cost })
    }

    if found.search.had_failure() { @had_failure = true }
    end = found.start
  }

  needs.min_by(need => need.cost)
}

// Returns the least that a split can still cost, or none if they're all ruled out.
pub fn Splitter.least_cost(self) -> Int? { @reached.get(@word.size)?.cost else @queue.peek()?.cost }

// Returns the split, if one has been found.
pub fn Splitter.pieces(self, period: Period) -> List<Piece>? {
  claim (result is not none) == @has_split()
  claim if result is some(pieces) { letters_of(pieces) == @word.bytes }
  claim if result is some(pieces) {
    every piece in pieces {
      ranking.is_ranked(piece.readings, period)
        and ranking.is_labeled_for(piece.readings, piece.written)
    }
  }

  if not @reached.has(@word.size) { return none }
  var pieces = List<Piece>(), end = @word.size
  while end > 0 {
    invariant 0 <= end <= @word.size and letters_of(pieces) == @word.bytes[end..]

    found = @reached.get(end) else panic("a split has no gaps")
    readings = found.search.readings(period)
    loose_ends = found.search.loose_ends()
    pieces.insert(0, Piece { written: @word[found.start..end], readings, loose_ends })
    end = found.start
  }

  pieces
}
