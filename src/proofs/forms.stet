part of forms

spec data Steps { count: Int }

// Some later call of `next` returns a form with this text.
pub spec fn Forms.will_give(self, text: Text) -> Bool {
  any steps: Steps { @gives_within(text, steps.count) }
}

spec fn Forms.gives_within(self, text: Text, count: Int) -> Bool {
  decreases count

  count > 0
    and @split_first() is some((form, rest))
    and (form.text == text or rest.gives_within(text, count - 1))
}

// A claim can't call `next`, which edits its argument.
fn Forms.split_first(self) -> (Form, Forms)? {
  var rest = self
  form = try rest.next()
  (form, rest)
}

pub proof fn gives_first_or_later(forms: Forms) {
  claim every text: Text {
    if forms.will_give(text) {
      forms.split_first() is some((form, rest)) and (form.text == text or rest.will_give(text))
    }
  }
}
