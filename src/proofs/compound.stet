part of compound

pub spec fn Splitter.is_thorough(self, answers: Map<Question, Answer>) -> Bool {
  opaque

  (every _, search in @searches { search.is_thorough(answers) })
    and every _, found in @reached { found.search.is_thorough(answers) }
}

pub proof fn stays_thorough(
  splitter: Splitter,
  earlier: Map<Question, Answer>,
  later: Map<Question, Answer>,
) {
  require splitter.is_thorough(earlier), dictionary.keeps(later, earlier)
  claim splitter.is_thorough(later)

  prove every each: Search {
    if each.is_thorough(earlier) { each.is_thorough(later) }
  } by {
    search.stays_thorough(each, earlier, later)
  }
}

pub spec fn Splitter.has_split(self) -> Bool { @reached.has(@word.size) }

pub spec fn Splitter.is_idle(self) -> Bool { @queue.size == 0 }
