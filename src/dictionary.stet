// What can be asked of the dictionaries, and what they answer.
import json { Json }
import ./period { Year }

pub type Dictionary = historical | modern

pub fn Dictionary.other(self) -> Dictionary {
  if self == :modern { :historical } else { :modern }
}

pub data Question { dictionary: Dictionary, form: Text }

pub data Sense is Json { meaning: Text, from: Year? = none, to: Year? = none }
  where (from else 0) <= (to else 9999), "a meaning can't end before it begins"

// `see` has the headwords that the entry refers to.
pub data Entry is Json { headword: Text, senses: List<Sense> = [], see: List<Text> = [] }

// Only an empty list of entries says that the dictionary lacks the form.
pub type Answer = entries(List<Entry>) | failed

// Every answer of `earlier` is still in `later`, unchanged.
pub spec fn keeps(later: Map<Question, Answer>, earlier: Map<Question, Answer>) -> Bool {
  every question, answer in earlier { later.get(question) == answer }
}

pub spec fn has_failure(answers: Map<Question, Answer>) -> Bool {
  any _, answer in answers { answer is :failed }
}
