// The translator's rules, and the file that they're written in.
import unicode
import ./letter

// A spelling rule applies anywhere in a word, and an ending rule at its end. A link rule takes the
// ending rule's place in a piece of a compound that another piece follows.
pub type Kind = spelling | ending | link

// The lower the cost, the likelier the rule. None is free, so only the written form costs nothing.
pub type Cost = Int where 1 <= it <= 1_000_000

pub data Rule { kind: Kind, from: Text, to: Text, cost: Cost }

pub Rule is Shown {
  fn text(self) -> Text {
    dash = if @kind == :spelling { "" } else { "-" }
    change = if @to.is_empty() {
      "{dash}{@from} dropped"
    } else if @from.is_empty() {
      "{dash}{@to} added"
    } else {
      "{dash}{@from} → {dash}{@to}"
    }

    if @kind == :spelling { change } else { "{@kind.name} {change}" }
  }
}

pub table Problem    | message: Str {
  wrong_shape        | "expected KIND OLD NEW COST, as in: spelling th t 1"
  unknown_kind       | "the kind has to be spelling, ending or link"
  not_letters        | "OLD and NEW have to be letters, or - by itself for none"
  bad_cost           | "the cost has to be a whole number from 1 to 1000000"
  no_change          | "the rule changes nothing, since capitals and the long s are evened out anyway"
  nothing_to_respell | "a spelling rule needs letters to replace"
}

pub data BadLine { number: Int, problem: Problem }

pub fn parse(text: Str) -> List<Rule> {
  var rules = List<Rule>()
  for at, line in letter.lines_of(text) {
    fields = line.cut('#').0.words().list()
    if fields.is_empty() { continue }
    rules.push(parse_rule(fields) catch problem { fail BadLine { number: at + 1, problem } })
  }

  rules
}

fn parse_rule(fields: [Str]) -> Rule {
  [kind_name, old_letters, new_letters, digits] = fields else fail Problem.wrong_shape
  kind = Kind.from_name(kind_name) else fail Problem.unknown_kind
  from = parse_letters(old_letters)
  to = parse_letters(new_letters)
  number = digits.to_int() else fail Problem.bad_cost
  cost = Cost.of(number) else fail Problem.bad_cost
  if from == to { fail Problem.no_change }
  if kind == :spelling and from.is_empty() { fail Problem.nothing_to_respell }
  Rule { kind, from, to, cost }
}

fn parse_letters(field: Str) -> Text {
  if field == "-" { return "" }
  letters = letter.key(field)
  if not unicode.graphemes(letters).all(each => letter.is_letter(each) or each == "'") {
    fail Problem.not_letters
  }

  letters
}
