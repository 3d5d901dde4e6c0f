part of absence

pub proof fn stays_fruitless(fewer: Set<Text>, more: Set<Text>, answers: Map<Question, Answer>) {
  require every form in fewer { more.has(form) }
  claim every question: Question {
    if is_fruitless(question, fewer, answers) { is_fruitless(question, more, answers) }
  }
}

pub proof fn piece_stays_absent(
  word: Text,
  start: Int,
  end: Int,
  policy: Policy,
  earlier: Map<Question, Answer>,
  later: Map<Question, Answer>,
) {
  require dictionary.keeps(later, earlier)
  claim if is_piece_absent(word, start, end, policy, earlier) {
    is_piece_absent(word, start, end, policy, later)
  }

  prove every form: Text {
    if is_dead_end(form, earlier) { is_dead_end(form, later) }
  }
}
