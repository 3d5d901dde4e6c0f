part of glossary

// Both of its searches are thorough, and it only tries splits if the written form led nowhere.
spec fn Inquiry.is_thorough(self, answers: Map<Question, Answer>, policy: Policy) -> Bool {
  identical(@whole.scope, absence.word_scope(@word, policy))
    and @whole.is_thorough(answers)
    and (if @splitter is some(splitter) { splitter.is_thorough(answers, policy) })
    and (@splitter is none or @whole.had_failure() or absence.has_no_exact_entry(@word, answers))
}

// After `advance`, an inquiry needs an answer, or has found something, or has ended both of its
// searches.
spec fn Inquiry.is_up_to_date(self) -> Bool {
  opaque

  if @need is not none { return true }
  if @is_split_likelier { return @splitter is some(splitter) and splitter.has_split() }
  @whole.has_meaning()
    or (@whole.is_ruled_out()
      and @splitter is some(splitter)
      and splitter.is_idle()
      and not splitter.has_split())
}

proof fn stays_thorough(
  inquiry: Inquiry,
  policy: Policy,
  earlier: Map<Question, Answer>,
  later: Map<Question, Answer>,
) {
  require inquiry.is_thorough(earlier, policy), dictionary.keeps(later, earlier)
  claim inquiry.is_thorough(later, policy)

  search.stays_thorough(inquiry.whole, earlier, later)
  if inquiry.splitter is some(splitter) {
    compound.stays_thorough(splitter, policy, earlier, later)
  }
}

spec fn all_are_sound(
  inquiries: [Inquiry],
  answers: Map<Question, Answer>,
  policy: Policy,
) -> Bool {
  every inquiry in inquiries {
    inquiry.is_thorough(answers, policy) and inquiry.is_up_to_date()
  }
}

proof fn all_stay_sound(
  inquiries: [Inquiry],
  policy: Policy,
  earlier: Map<Question, Answer>,
  later: Map<Question, Answer>,
) {
  require all_are_sound(inquiries, earlier, policy), dictionary.keeps(later, earlier)
  claim all_are_sound(inquiries, later, policy)

  prove every inquiry in inquiries { inquiry.is_thorough(later, policy) } by {
    stays_thorough(inquiry, policy, earlier, later)
  }
}

proof fn not_found_is_absent(inquiry: Inquiry, answers: Map<Question, Answer>, policy: Policy) {
  require inquiry.is_thorough(answers, policy), inquiry.is_exhausted()
  claim absence.word_scope(inquiry.word, policy).is_absent(answers)
  claim absence.has_no_split(inquiry.word, policy, answers)

  if inquiry.splitter is some(splitter) {
    compound.rules_out_every_split(splitter, answers, policy)
  }
}

// Both of its searches have come to their ends, with no meaning and no failure.
spec fn Inquiry.is_exhausted(self) -> Bool {
  opaque

  @whole.is_ruled_out()
    and not @whole.had_failure()
    and @splitter is some(splitter)
    and splitter.is_idle()
    and not splitter.has_split()
    and not splitter.had_failure
}

spec fn Inquiry.has_met_failure(self) -> Bool {
  @whole.had_failure() or (@splitter is some(splitter) and splitter.has_met_failure())
}

// It blames the allowance, or a dictionary, only if that's really to blame.
spec fn Inquiry.is_fair_to(self, desk: Desk) -> Bool {
  (if @ran_out { @need is some(need) and desk.cannot_afford(need.question) })
    and (if @has_met_failure() { dictionary.has_failure(desk.answers) })
}

spec fn Inquiry.has_had_its_turns(self, desk: Desk) -> Bool {
  @need is none or @ran_out or desk.has_given_up_on_both()
}

// Its search for the whole word has got past the written form, with no meaning for that and no
// failure.
spec fn Inquiry.has_passed_written_form(self) -> Bool {
  opaque

  not @whole.had_failure()
    and (@splitter is not none or (@whole.has_meaning() and not @whole.has_exact_meaning()))
}

proof fn guess_hides_no_exact_entry(
  inquiry: Inquiry,
  answers: Map<Question, Answer>,
  policy: Policy,
) {
  require inquiry.is_thorough(answers, policy), inquiry.has_passed_written_form()
  claim absence.has_no_exact_entry(inquiry.word, answers)
}
