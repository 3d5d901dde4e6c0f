// Puts the meanings that were found for a word in order.
import ./dictionary { Dictionary, Sense }
import ./forms { Form }
import ./letter
import ./period { Fit, Period }

// A meaning, and how it was reached: by looking up `form`, and then following `references`.
pub data Reading {
  form: Form,
  references: List<Text> = [],
  dictionary: Dictionary,
  headword: Text,
  sense: Sense,
}

pub fn Reading.is_guess(self) -> Bool { not @form.changes.is_empty() }

pub fn Reading.fit(self, period: Period) -> Fit { period.fit(@sense.from, @sense.to) }

// The lower key ranks higher.
fn Reading.key(self, period: Period) -> (Int, Int, Int, Int, Int) {
  (fit, years_away) = match @fit(period) {
    :in_period => (0, 0)
    :undated => (1, 0)
    :outside(years) => (2, years)
  }

  (if @is_guess() { 1 } else { 0 }, fit, years_away, @form.cost, @references.size)
}

// A meaning counts as exact just when it was reached from `written` as it stands.
pub spec fn is_labeled_for(readings: [Reading], written: Text) -> Bool {
  every reading in readings { reading.form.is_labeled_for(letter.unbroken_key(written)) }
}

// 0 for a meaning that shares a year with the period, 1 for an undated one, and 2 for the rest.
spec fn remoteness(sense: Sense, period: Period) -> Int {
  if sense.from is none and sense.to is none { return 1 }
  if max(sense.from else 0, period.first) <= min(sense.to else 9999, period.last) { 0 } else { 2 }
}

// Nothing that took a rule to reach is above something that took none. Among exact entries, and
// among guesses, the period's meanings come first, and those that are dated to another time last.
pub spec fn is_ranked(readings: [Reading], period: Period) -> Bool {
  every low in 0..readings.size {
    every high in 0..low { may_precede(readings[high], readings[low], period) }
  }
}

spec fn may_precede(high: Reading, low: Reading, period: Period) -> Bool {
  is_exact = high.form.changes.size == 0
  if is_exact != (low.form.changes.size == 0) { return is_exact }
  remoteness(high.sense, period) <= remoteness(low.sense, period)
}

// Ties stay in the order that they were found in.
pub fn rank(readings: [Reading], period: Period) -> List<Reading> {
  claim is_permutation(result, readings)
  claim is_ranked(result, period)

  readings.sorted_by(reading => reading.key(period))
}
