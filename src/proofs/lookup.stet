part of lookup

// Until it meets a meaning or a failure, a lookup has dropped no question about a form it visited.
pub spec fn Lookup.is_thorough(self, answers: Map<Question, Answer>) -> Bool {
  opaque

  @had_failure or @readings.size > 0 or every question: Question {
    if @visited.has(question.form) {
      @is_waiting_for(question) or absence.is_fruitless(question, @visited, answers)
    }
  }
}

spec fn Lookup.is_waiting_for(self, question: Question) -> Bool {
  any step in @steps.items() { step.question == question }
}

// Since `earlier`, no question has left the queue, and those about each new form have joined it.
spec fn Lookup.has_only_grown(self, earlier: Lookup) -> Bool {
  (every form in earlier.visited { @visited.has(form) }) and every question: Question {
    is_new = @visited.has(question.form) and not earlier.visited.has(question.form)
    if is_new or earlier.is_waiting_for(question) { @is_waiting_for(question) }
  }
}

pub proof fn stays_thorough(
  lookup: Lookup,
  earlier: Map<Question, Answer>,
  later: Map<Question, Answer>,
) {
  require lookup.is_thorough(earlier), dictionary.keeps(later, earlier)
  claim lookup.is_thorough(later)
}
