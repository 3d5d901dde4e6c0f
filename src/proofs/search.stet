part of search

// Until it meets a meaning or a failure, a search has passed over no form that isn't a dead end.
pub spec fn Search.is_thorough(self, answers: Map<Question, Answer>) -> Bool {
  opaque

  @min_letters == @scope.min_letters
    and (@lookups.size == 0 or @lookups[@lookups.size - 1].is_thorough(answers))
    and (@has_meaning() or @had_failure() or every form: Text {
      if @scope.has(form) {
        @is_yet_to_finish(form) or absence.is_dead_end(form, answers)
      }
    })
}

spec fn Search.is_yet_to_finish(self, form: Text) -> Bool {
  not @is_out_of_forms
    and (@forms.will_give(form)
      or (not @forms.is_started and form == @forms.key and form.size > 0)
      or (@lookups.size > 0 and @lookups[@lookups.size - 1].form.text == form))
}

pub proof fn stays_thorough(
  search: Search,
  earlier: Map<Question, Answer>,
  later: Map<Question, Answer>,
) {
  require search.is_thorough(earlier), dictionary.keeps(later, earlier)
  claim search.is_thorough(later)

  if search.lookups.last() is some(last) { lookup.stays_thorough(last, earlier, later) }
  prove every form: Text {
    if absence.is_dead_end(form, earlier) { absence.is_dead_end(form, later) }
  } by {
    absence.stays_dead_end(form, earlier, later)
  }
}
