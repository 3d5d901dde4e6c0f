part of compound

pub spec fn Splitter.has_split(self) -> Bool { @reached.has(@word.size) }

pub spec fn Splitter.is_idle(self) -> Bool { @queue.size == 0 }

// Until it meets a split or a failure, it has passed over no piece that could be part of one.
pub spec fn Splitter.is_thorough(self, answers: Map<Question, Answer>, policy: Policy) -> Bool {
  opaque

  @has_thorough_searches(answers, policy)
    and (@had_failure or @has_split() or @has_dropped_no_piece(answers, policy))
}

spec fn Splitter.has_thorough_searches(
  self,
  answers: Map<Question, Answer>,
  policy: Policy,
) -> Bool {
  (every span, search in @searches {
    search.is_thorough(answers)
      and identical(search.scope, absence.piece_scope(search.written, span.1 == @word.size, policy))
  }) and every _, found in @reached { found.search.is_thorough(answers) }
}

// Each piece that begins where the search has got to is in the queue, or is absent, or ends where
// the search has got to as well. The positions here count letters.
spec fn Splitter.has_dropped_no_piece(
  self,
  answers: Map<Question, Answer>,
  policy: Policy,
) -> Bool {
  every start in 0..@offsets.size {
    every end in 0..@offsets.size {
      if @has_got_to(start) and is_piece(start, end, @offsets.size - 1, policy) {
        @is_queued(start, end)
          or @reached.has(@offsets[end])
          or absence.is_piece_absent(@word, @offsets[start], @offsets[end], policy, answers)
      }
    }
  }
}

spec fn Splitter.has_got_to(self, letter: Int) -> Bool {
  letter == 0 or (@offsets.get(letter) is some(offset) and @reached.has(offset))
}

spec fn is_piece(start: Int, end: Int, letter_count: Int, policy: Policy) -> Bool {
  (start > 0 and end == letter_count)
    or start + policy.min_piece <= end <= letter_count - policy.min_piece
}

spec fn Splitter.is_queued(self, start: Int, end: Int) -> Bool {
  any candidate in @queue.items() { candidate.start == start and candidate.end == end }
}

pub proof fn stays_thorough(
  splitter: Splitter,
  policy: Policy,
  earlier: Map<Question, Answer>,
  later: Map<Question, Answer>,
) {
  require splitter.is_thorough(earlier, policy), dictionary.keeps(later, earlier)
  claim splitter.is_thorough(later, policy)

  prove every each: Search {
    if each.is_thorough(earlier) { each.is_thorough(later) }
  } by {
    search.stays_thorough(each, earlier, later)
  }

  prove every start: Int {
    every end: Int {
      if absence.is_piece_absent(splitter.word, start, end, policy, earlier) {
        absence.is_piece_absent(splitter.word, start, end, policy, later)
      }
    }
  } by {
    absence.piece_stays_absent(splitter.word, start, end, policy, earlier, later)
  }
}

pub proof fn rules_out_every_split(
  splitter: Splitter,
  answers: Map<Question, Answer>,
  policy: Policy,
) {
  require splitter.is_thorough(answers, policy)
  require splitter.is_idle(), not splitter.has_split(), not splitter.had_failure
  claim absence.has_no_split(splitter.word, policy, answers)

  prove every cuts: List<Int> {
    if absence.is_split(cuts, splitter.offsets.size - 1, policy) {
      any at in 1..cuts.size {
        absence.is_piece_absent(
          splitter.word,
          splitter.offsets[cuts[at - 1]],
          splitter.offsets[cuts[at]],
          policy,
          answers,
        )
      }
    }
  } by {
    gets_past_known_pieces(splitter, cuts, cuts.size - 1, answers, policy)
  }
}

// The search has got to the end of a split's first `count` pieces, unless one of them is absent.
proof fn gets_past_known_pieces(
  splitter: Splitter,
  cuts: [Int],
  count: Int,
  answers: Map<Question, Answer>,
  policy: Policy,
) {
  require splitter.has_dropped_no_piece(answers, policy), splitter.is_idle()
  require absence.is_split(cuts, splitter.offsets.size - 1, policy), 0 <= count < cuts.size
  decreases count
  claim splitter.has_got_to(cuts[count]) or any at in 1..=count {
    absence.is_piece_absent(
      splitter.word,
      splitter.offsets[cuts[at - 1]],
      splitter.offsets[cuts[at]],
      policy,
      answers,
    )
  }

  if count > 0 {
    gets_past_known_pieces(splitter, cuts, count - 1, answers, policy)
  }
}

proof fn ruled_out_is_absent(
  search: Search,
  word: Text,
  start: Int,
  end: Int,
  policy: Policy,
  answers: Map<Question, Answer>,
) {
  require search.is_thorough(answers), absence.is_part(search.written, word, start, end)
  require identical(search.scope, absence.piece_scope(search.written, end == word.size, policy))
  claim if search.is_ruled_out() and not search.had_failure() {
    absence.is_piece_absent(word, start, end, policy, answers)
  }
}

pub spec fn Splitter.has_met_failure(self) -> Bool {
  @had_failure
    or (any _, search in @searches { search.had_failure() })
    or any _, found in @reached { found.search.had_failure() }
}
