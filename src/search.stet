// The search for one word's meanings: first as it's written, and then in its guessed forms.
import ./dictionary { Answer, Dictionary, Question, Sense }
import ./forms { Forms }
import ./letter
import ./lookup { Lookup, Need }
import ./period { Period }
import ./ranking { Reading }
import ./rules { Rule }

// What the translator chose. No form is tried whose rules cost more than `max_cost` in all.
pub data Policy { period: Period, rules: List<Rule>, max_cost: Int? = none }

pub type Finding = meanings(List<Reading>) | nothing

pub type Search {
  pub readonly written: Text,
  forms: Forms,
  // Only the last of these can be unfinished.
  lookups: List<Lookup> = [],
  // The cost of the first form that had a meaning which the writer could have meant.
  settled_at: Int? = none,
}

pub fn Search.new(written: Str, policy: Policy) -> Search {
  Search { written, forms: Forms(letter.key(written), policy.rules, :ending, policy.max_cost) }
}

// Returns none once the search is finished.
pub fn Search.advance(edit self, answers: Map<Question, Answer>, policy: Policy) -> Need? {
  loop {
    if edit @lookups.last() is some(lookup) {
      if lookup.advance(answers) is some(need) { return need }
      if lookup.readings.any(reading => reading.fit(policy.period) is not :outside(_)) {
        @settled_at = lookup.form.cost
      }
    }

    // Forms that are just as likely are still tried, so that the order of the rules can't decide.
    form = try @forms.next()
    if @settled_at is some(cost) and form.cost > cost { return none }
    @lookups.push(Lookup(form))
  }
}

pub fn Search.had_failure(self) -> Bool { @lookups.any(lookup => lookup.had_failure) }

// Returns the headwords that entries referred to, where that hasn't led to any meaning.
pub fn Search.loose_ends(self) -> List<Text> {
  fruitless = @lookups.filter(lookup => lookup.readings.is_empty())
  Set.of(fruitless.flat_map(lookup => lookup.referred_to)).keys()
}

// Returns what has been found so far.
pub fn Search.finding(self, period: Period) -> Finding {
  readings = best_routes(@lookups.flat_map(lookup => lookup.readings))
  if readings.is_empty() { :nothing } else { :meanings(ranking.rank(readings, period)) }
}

// References can lead from several forms to the same meaning. This keeps the cheapest way to each.
fn best_routes(readings: [Reading]) -> List<Reading> {
  var best = Map<(Dictionary, Text, Sense), Reading>()
  for reading in readings.sorted_by(each => (each.form.cost, each.references.size)) {
    meaning = (reading.dictionary, reading.headword, reading.sense)
    if not best.has(meaning) { best[meaning] = reading }
  }

  best.values()
}
