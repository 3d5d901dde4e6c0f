// Looks up one form in both dictionaries. Like the searches that are built on it, a lookup sends
// nothing: it goes as far as the known answers take it, and then says what it needs.
import ./dictionary { Answer, Dictionary, Entry, Question }
import ./forms { Form }
import ./ranking { Reading }

// The lower the cost, the likelier the question is to lead to the right meaning.
pub data Need { question: Question, cost: Int }

pub type Lookup {
  pub readonly form: Form,
  pub readonly readings: List<Reading> = [],
  pub readonly had_failure: Bool = false,
  questions: Deque<Question> = Deque(),
}

pub fn Lookup.new(take form: Form) -> Lookup {
  // The written spelling is likelier to be in the historical dictionary, and a guess in the modern.
  order: [Dictionary; 2] = if form.changes.is_empty() {
    [:historical, :modern]
  } else {
    [:modern, :historical]
  }

  var questions = Deque<Question>()
  for dictionary in order {
    questions.push_back(Question { dictionary, form: form.text })
  }

  Lookup { form, questions }
}

// Returns none once the lookup is finished.
pub fn Lookup.advance(edit self, answers: Map<Question, Answer>) -> Need? {
  loop {
    question = try @questions.first()
    answer = answers.get(question) else return Need { question, cost: @form.cost }
    _ = @questions.pop_front()
    match answer {
      :entries(entries) => for entry in entries { @read(entry, question.dictionary) }
      :failed => @had_failure = true
    }
  }
}

fn Lookup.read(edit self, entry: Entry, dictionary: Dictionary) {
  for sense in entry.senses {
    @readings.push(Reading { form: @form, dictionary, headword: entry.headword, sense })
  }
}
