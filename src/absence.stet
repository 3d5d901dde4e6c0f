// What the dictionaries have to have answered before a word may be called not found, or be glossed
// by a guess. Only claims use these definitions, so keep them apart from the code that they judge.
part proofs/absence

import unicode
import ./dictionary { Answer, Dictionary, Entry, Question }
import ./forms { Forms }
import ./letter
import ./rules { Kind }
import ./search { Policy }

// The entry has no meaning, and refers to nothing but `forms`.
pub spec fn is_bare(entry: Entry, forms: Set<Text>) -> Bool {
  opaque

  entry.senses.size == 0 and every headword in entry.see { is_among(headword, forms) }
}

pub spec fn is_among(headword: Text, forms: Set<Text>) -> Bool {
  if form_of(headword) is some(form) { form.size == 0 or forms.has(form) }
}

// The question was asked, it didn't fail, and it brought only bare entries, if any.
pub spec fn is_fruitless(
  question: Question,
  forms: Set<Text>,
  answers: Map<Question, Answer>,
) -> Bool {
  answers.get(question) is some(:entries(entries))
    and every entry in entries { is_bare(entry, forms) }
}

// Both dictionaries answered for `form`, and for all that it refers to, without giving a meaning.
pub spec fn is_dead_end(form: Text, answers: Map<Question, Answer>) -> Bool {
  any forms: Set<Text> {
    forms.has(form) and every question: Question {
      if forms.has(question.form) { is_fruitless(question, forms, answers) }
    }
  }
}

// What a search has to cover: `written` itself and each form that `Forms` makes of it, unless
// they're too short.
pub data Scope { written: Text, end: Kind, min_letters: Int, policy: Policy }

pub spec fn word_scope(word: Text, policy: Policy) -> Scope {
  Scope { written: word, end: :ending, min_letters: 1, policy }
}

pub spec fn piece_scope(piece: Text, is_last: Bool, policy: Policy) -> Scope {
  Scope {
    written: piece,
    end: if is_last { :ending } else { :link },
    min_letters: policy.min_piece,
    policy,
  }
}

pub spec fn Scope.has(self, form: Text) -> Bool {
  @forms() is some(forms)
    and ((form == forms.key and form.size > 0) or forms.will_give(form))
    and letter_count(form) is some(count)
    and count >= @min_letters
}

pub spec fn Scope.is_absent(self, answers: Map<Question, Answer>) -> Bool {
  opaque

  every form: Text {
    if @has(form) { is_dead_end(form, answers) }
  }
}

// The word as it's written is a dead end, unless it has no letters to look up.
pub spec fn has_no_exact_entry(word: Text, answers: Map<Question, Answer>) -> Bool {
  if key_with_letters(word) is some(key) { is_dead_end(key, answers) }
}

// `cuts` are the positions of the letters that begin two or more pieces, and then the word's end.
pub spec fn is_split(cuts: [Int], letter_count: Int, policy: Policy) -> Bool {
  cuts.size >= 3
    and cuts[0] == 0
    and cuts[cuts.size - 1] == letter_count
    and (every cut in cuts { 0 <= cut <= letter_count })
    and every at in 1..cuts.size { cuts[at] - cuts[at - 1] >= policy.min_piece }
}

// The piece between two byte offsets is absent in all of its forms.
pub spec fn is_piece_absent(
  word: Text,
  start: Int,
  end: Int,
  policy: Policy,
  answers: Map<Question, Answer>,
) -> Bool {
  opaque

  every piece: Text {
    if is_part(piece, word, start, end) {
      piece_scope(piece, end == word.size, policy).is_absent(answers)
    }
  }
}

pub spec fn is_part(part: Text, word: Text, start: Int, end: Int) -> Bool {
  0 <= start <= end <= word.size and part.bytes == word.bytes[start..end]
}

// However the word is split, one of the pieces is absent.
pub spec fn has_no_split(word: Text, policy: Policy, answers: Map<Question, Answer>) -> Bool {
  opaque

  if cut_offsets(word) is some(offsets) {
    every cuts: List<Int> {
      if is_split(cuts, offsets.size - 1, policy) {
        any at in 1..cuts.size {
          is_piece_absent(word, offsets[cuts[at - 1]], offsets[cuts[at]], policy, answers)
        }
      }
    }
  }
}

// To a proof, these are none if they don't return, so it needn't show that they have enough memory.
fn Scope.forms(self) -> Forms? {
  Forms(letter.unbroken_key(@written), @policy.rules, @end, @policy.max_cost)
}

pub fn key_with_letters(word: Text) -> Text? {
  key = letter.unbroken_key(word)
  if letter.letter_offsets(key).is_empty() { none } else { key }
}

fn letter_count(form: Text) -> Int? { letter.letter_offsets(form).size }

pub fn cut_offsets(word: Text) -> List<Int>? { letter.letter_offsets(word) + [word.size] }

fn form_of(headword: Text) -> Text? { letter.key(unicode.trim(headword)) }
