test "a file has rules, comments and blank lines" {
  expect parse("# Mine\nspelling Th t 1  # Thür\n\nending\ten - 2\r\nlink - e 3\nspelling uͤ ü 1")
    == [
      Rule { kind: :spelling, from: "th", to: "t", cost: 1 },
      Rule { kind: :ending, from: "en", to: "", cost: 2 },
      Rule { kind: :link, from: "", to: "e", cost: 3 },
      Rule { kind: :spelling, from: "uͤ", to: "ü", cost: 1 },
    ]
}

fn problem_in(line: Str) -> Problem? {
  _ = parse(line) catch e { return e.problem }
  none
}

test problem_in {
  "spelling th t"         => :wrong_shape
  "spelling th -> t 1"    => :wrong_shape
  "prefix ge - 1"         => :unknown_kind
  "ending -en - 1"        => :not_letters
  "spelling th t 0"       => :bad_cost
  "spelling th t 0.5"     => :bad_cost
  "spelling th t 1000001" => :bad_cost
  "spelling ſ s 1"        => :no_change
  "spelling - h 1"        => :nothing_to_respell
  "ending ’s - 1000000"   => none
}

test "a mistake names its line" {
  expect parse("# Mine\n\nending e") fails BadLine { number: 3, .. }
}

test "a rule is shown as what it does" {
  rules = parse("spelling th t 1\nspelling h - 1\nending et en 1\nending e - 1\nlink - e 1")
  expect rules.map(rule => "{rule}")
    == ["th → t", "h dropped", "ending -et → -en", "ending -e dropped", "link -e added"]
}
