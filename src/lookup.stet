// Looks up one form in both dictionaries, and follows its cross-references. Like the searches that
// are built on it, a lookup sends nothing: it goes as far as the known answers take it, and then
// says what it needs.
part proofs/lookup

import unicode
import ./absence
import ./dictionary { Answer, Dictionary, Entry, Question }
import ./forms { Form }
import ./letter
import ./ranking { Reading }

// The lower the cost, the likelier the question is to lead to the right meaning.
pub data Need { question: Question, cost: Int }

// A question, and the references that led to it.
type Step { question: Question, references: List<Text> }

pub type Lookup {
  pub readonly form: Form,
  pub readonly readings: List<Reading> = [],
  pub readonly referred_to: List<Text> = [],
  pub readonly had_failure: Bool = false,
  steps: Deque<Step> = Deque(),
  visited: Set<Text>,
}
  claim every reading in @readings { reading.form == @form }
  claim @visited.has(@form.text)
  claim every method { @form == old @form }

pub fn Lookup.new(form: Form) -> Lookup {
  claim result.form == form and not result.had_failure
  claim every answers: Map<Question, Answer> { result.is_thorough(answers) }

  var lookup = Lookup { form, visited: Set.of([form.text]) }

  // The written spelling is likelier to be in the historical dictionary, and a guess in the modern.
  lookup.visit(form.text, [], first: if form.changes.is_empty() { :historical } else { :modern })
  lookup
}

fn Lookup.visit(edit self, form: Str, references: [Text], first: Dictionary) {
  claim every other: Text {
    @visited.has(other) == (other == form or (old @visited).has(other))
  }

  claim every question: Question {
    if question.form == form or (old self).is_waiting_for(question) { @is_waiting_for(question) }
  }

  @visited.add(form)
  for dictionary in [first, first.other()] {
    @steps.push_back(Step { question: Question { dictionary, form }, references })
  }
}

// Returns none once the lookup is finished.
pub fn Lookup.advance(edit self, answers: Map<Question, Answer>) -> Need? {
  proved require @is_thorough(answers)
  claim @is_thorough(answers)
  claim @readings.size >= old @readings.size and (@had_failure or not old @had_failure)
  claim if @had_failure { old @had_failure or dictionary.has_failure(answers) }
  claim result is not none
    or @had_failure
    or @readings.size > 0
    or absence.is_dead_end(@form.text, answers)

  loop {
    step = try @steps.first()

    // Each reference adds to the cost, so that a long chain can't hold up the other words.
    answer = answers.get(step.question)
      else return Need { question: step.question, cost: @form.cost + step.references.size }
    spec before = self
    _ = @steps.pop_front()

    match answer {
      :entries(entries) => @read_all(entries, step)
      :failed => @had_failure = true
    }

    proof absence.stays_fruitless(before.visited, @visited, answers)
  }
}

fn Lookup.read_all(edit self, entries: [Entry], step: Step) {
  claim @had_failure == old @had_failure and @readings.size >= old @readings.size
  claim @readings.size > 0 or every entry in entries { absence.is_bare(entry, @visited) }
  claim @has_only_grown(old self)

  for entry in entries { @read(entry, step) }
}

fn Lookup.read(edit self, entry: Entry, step: Step) {
  claim @had_failure == old @had_failure
    and @readings.size == old @readings.size + entry.senses.size
  claim entry.senses.size > 0 or absence.is_bare(entry, @visited)
  claim @has_only_grown(old self)

  for sense in entry.senses {
    @readings.push(Reading {
      form: @form,
      references: step.references,
      dictionary: step.question.dictionary,
      headword: entry.headword,
      sense,
    })
  }

  // A chain ends where it reaches a meaning, or it could wander through the whole dictionary.
  if not step.references.is_empty() and not entry.senses.is_empty() { return }
  for headword in entry.see {
    form = letter.key(unicode.trim(headword))
    if form.is_empty() or @visited.has(form) { continue }
    @referred_to.push(headword)
    @visit(form, (copy step.references) + [headword], first: step.question.dictionary)
  }
}
