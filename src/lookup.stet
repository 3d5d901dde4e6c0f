// Looks up one form in both dictionaries, and follows its cross-references. Like the searches that
// are built on it, a lookup sends nothing: it goes as far as the known answers take it, and then
// says what it needs.
import unicode
import ./dictionary { Answer, Dictionary, Entry, Question }
import ./forms { Form }
import ./letter
import ./ranking { Reading }

// The lower the cost, the likelier the question is to lead to the right meaning.
pub data Need { question: Question, cost: Int }

// A question, and the references that led to it.
type Step { question: Question, references: List<Text> }

pub type Lookup {
  pub readonly form: Form,
  pub readonly readings: List<Reading> = [],
  pub readonly referred_to: List<Text> = [],
  pub readonly had_failure: Bool = false,
  steps: Deque<Step> = Deque(),
  visited: Set<Text> = Set(),
}
  claim every reading in @readings { reading.form == @form }
  claim every method { @form == old @form }

pub fn Lookup.new(form: Form) -> Lookup {
  var lookup = Lookup { form }

  // The written spelling is likelier to be in the historical dictionary, and a guess in the modern.
  lookup.visit(form.text, [], first: if form.changes.is_empty() { :historical } else { :modern })
  lookup
}

fn Lookup.visit(edit self, form: Str, references: [Text], first: Dictionary) {
  @visited.add(form)
  for dictionary in [first, first.other()] {
    @steps.push_back(Step { question: Question { dictionary, form }, references })
  }
}

// Returns none once the lookup is finished.
pub fn Lookup.advance(edit self, answers: Map<Question, Answer>) -> Need? {
  loop {
    step = try @steps.first()

    // Each reference adds to the cost, so that a long chain can't hold up the other words.
    answer = answers.get(step.question)
      else return Need { question: step.question, cost: @form.cost + step.references.size }
    _ = @steps.pop_front()
    match answer {
      :entries(entries) => for entry in entries { @read(entry, step) }
      :failed => @had_failure = true
    }
  }
}

fn Lookup.read(edit self, entry: Entry, step: Step) {
  for sense in entry.senses {
    @readings.push(Reading {
      form: @form,
      references: step.references,
      dictionary: step.question.dictionary,
      headword: entry.headword,
      sense,
    })
  }

  // A chain ends where it reaches a meaning, or it could wander through the whole dictionary.
  if not step.references.is_empty() and not entry.senses.is_empty() { return }
  for headword in entry.see {
    form = letter.key(unicode.trim(headword))
    if form.is_empty() or @visited.has(form) { continue }
    @referred_to.push(headword)
    @visit(form, (copy step.references) + [headword], first: step.question.dictionary)
  }
}
