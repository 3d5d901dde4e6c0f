// Puts the meanings that were found for a word in order.
import ./dictionary { Dictionary, Sense }
import ./forms { Form }
import ./period { Fit, Period }

// A meaning, and how it was reached: by looking up `form`, and then following `references`.
pub data Reading {
  form: Form,
  references: List<Text> = [],
  dictionary: Dictionary,
  headword: Text,
  sense: Sense,
}

pub fn Reading.is_guess(self) -> Bool { not @form.changes.is_empty() }

pub fn Reading.fit(self, period: Period) -> Fit { period.fit(@sense.from, @sense.to) }

// The lower key ranks higher.
fn Reading.key(self, period: Period) -> (Int, Int, Int, Int, Int) {
  (fit, years_away) = match @fit(period) {
    :in_period => (0, 0)
    :undated => (1, 0)
    :outside(years) => (2, years)
  }

  (if @is_guess() { 1 } else { 0 }, fit, years_away, @form.cost, @references.size)
}

// Ties stay in the order that they were found in.
pub fn rank(readings: [Reading], period: Period) -> List<Reading> {
  claim is_permutation(result, readings)

  // Nothing that took a rule to reach is above something that took none.
  claim every low in 0..result.size {
    every high in 0..low {
      if result[low].form.changes.size == 0 { result[high].form.changes.size == 0 }
    }
  }

  // Among exact entries, and among guesses, the period's meanings come first, and those that are
  // dated to another time come last.
  claim every low in 0..result.size {
    every high in 0..low {
      if result[high].is_guess() == result[low].is_guess() {
        (result[high].fit(period) is :in_period or result[low].fit(period) is not :in_period)
          and (result[low].fit(period) is :outside(_)
            or result[high].fit(period) is not :outside(_))
      }
    }
  }

  readings.sorted_by(reading => reading.key(period))
}
