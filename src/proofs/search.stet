part of search

// Until it meets a meaning or a failure, a search has passed over no form that isn't a dead end.
pub spec fn Search.is_thorough(self, answers: Map<Question, Answer>) -> Bool {
  opaque

  @min_letters == @scope.min_letters
    and @has_put_written_form_first(answers)
    and (@lookups.size == 0 or @lookups[@lookups.size - 1].is_thorough(answers))
    and (@has_meaning() or @had_failure() or every form: Text {
      if @scope.has(form) {
        @is_yet_to_finish(form) or absence.is_dead_end(form, answers)
      }
    })
}

// The search for a whole word only gets past the written form if that has a meaning or a failure,
// or is a dead end.
spec fn Search.has_put_written_form_first(self, answers: Map<Question, Answer>) -> Bool {
  if @min_letters != 1 or absence.key_with_letters(@written) is none { return true }
  if @lookups.size == 0 { return not @forms.is_started and not @is_out_of_forms }
  @lookups[0].form.text == @forms.key
    and ((@lookups.size == 1 and not @is_out_of_forms)
      or @lookups[0].readings.size > 0
      or @lookups[0].had_failure
      or absence.is_dead_end(@forms.key, answers))
}

pub spec fn Search.has_exact_meaning(self) -> Bool {
  @lookups.size > 0 and @lookups[0].form.text == @forms.key and @lookups[0].readings.size > 0
}

spec fn Search.is_yet_to_finish(self, form: Text) -> Bool {
  not @is_out_of_forms
    and (@forms.will_give(form)
      or (not @forms.is_started and form == @forms.key and form.size > 0)
      or (@lookups.size > 0 and @lookups[@lookups.size - 1].form.text == form))
}

pub proof fn stays_thorough(
  search: Search,
  earlier: Map<Question, Answer>,
  later: Map<Question, Answer>,
) {
  require search.is_thorough(earlier), dictionary.keeps(later, earlier)
  claim search.is_thorough(later)

  if search.lookups.last() is some(last) { lookup.stays_thorough(last, earlier, later) }
  prove every form: Text {
    if absence.is_dead_end(form, earlier) { absence.is_dead_end(form, later) }
  }
}
