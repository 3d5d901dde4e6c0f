import ./period { Year }
import ./rules { Cost, Rule }

fn exact(meaning: Str, from: Year? = none, to: Year? = none) -> Reading {
  Reading {
    form: Form { text: "thor" },
    dictionary: :modern,
    headword: "Thor",
    sense: Sense { meaning, from, to },
  }
}

fn guessed(meaning: Str, cost: Cost, from: Year? = none) -> Reading {
  rule = Rule { kind: :spelling, from: "th", to: "t", cost }
  Reading { ..exact(meaning, from), form: Form { text: "tor", changes: [rule], cost } }
}

test "exactness decides first, then the period, then the cost, then the references" {
  best_first = [
    exact("of the period", 1700, 1800),
    Reading { ..exact("of the period, by a reference", 1700), references: ["Narr"] },
    exact("undated"),
    exact("a little later", 1800),
    exact("much earlier", 1400, 1500),
    guessed("a likely guess of the period", 2, 1700),
    guessed("an unlikely guess of the period", 3, 1700),
    guessed("the likeliest guess, undated", 1),
  ]
  ranked = rank(best_first.reversed(), Period { first: 1794, last: 1794 })
  expect ranked.map(each => each.sense.meaning) == best_first.map(each => each.sense.meaning)
}

test "a tie keeps the dictionary's order" {
  ranked = rank([exact("b"), exact("c"), exact("a")], Period { first: 1794, last: 1794 })
  expect ranked.map(each => each.sense.meaning) == ["b", "c", "a"]
}
