// Proposes the forms that the rules make of a word, likeliest first. There can be exponentially
// many, so each is only made when it's wanted.
part proofs/forms

import unicode
import ./rules { Kind, Rule }

// `changes` are the rules that made the form, in order, and `cost` is their total.
pub data Form { text: Text, changes: List<Rule> = [], cost: Int = 0 }

// The form has no changes, and costs nothing, just when it's `key` itself.
pub spec fn Form.is_labeled_for(self, key: Text) -> Bool {
  if @text == key { @changes.size == 0 and @cost == 0 } else { @changes.size > 0 and @cost > 0 }
}

// A form that only spelling rules have made. No letter is respelled twice, which keeps the forms
// finite, so further ones apply to `spliced` from the offset `untouched` on. That's the form's text
// before NFC, which may join a new letter with the old one's accent, and so shift the offsets.
type Respelling { form: Form, spliced: Text, untouched: Int }

fn Respelling.text_for(self, rule: Rule) -> Str {
  if rule.kind == :spelling { @spliced } else { @form.text }
}

// A form that hasn't been made yet: a rule, to be applied at an offset of an earlier respelling.
// `parent` and `rule` are positions in their lists.
type Proposal { cost: Int, parent: Int, offset: Int, rule: Int }

Proposal is Ordered

pub type Forms {
  pub readonly key: Text,
  rules: List<Rule>,
  max_cost: Int?,
  pub readonly is_started: Bool = false,
  respellings: List<Respelling> = [],
  proposals: Heap<Proposal> = Heap(),
  least_untouched: Map<Text, Int> = Map(),
  // The forms that no guess may repeat.
  taken: Set<Text>,
}
  claim @taken.has(@key)
  claim every respelling in @respellings { respelling.form.cost >= 0 }
  claim every proposal in @proposals.items() { proposal.cost > 0 }
  claim every method { @key == old @key }

// The forms of `key` are itself, and what any spelling rules and then at most one rule of the kind
// `end` make of it.
pub fn Forms.new(key: Str, rules: [Rule], end: Kind, max_cost: Int? = none) -> Forms {
  claim result.key == key and not result.is_started

  Forms {
    key,
    rules: rules.filter(
      rule => rule.kind == end or (rule.kind == :spelling and key.contains(rule.from))
    ),
    max_cost,
    taken: Set.of([key]),
  }
}

pub Forms is Iterator {
  // Each form comes once, by the cheapest way to make it.
  fn next(edit self) -> Form? {
    claim if result is some(form) { form.is_labeled_for(@key) }
    claim if not old @is_started and @key.size > 0 { result is some(form) and form.text == @key }

    if not @is_started {
      @is_started = true
      written = Form { text: @key }
      @propose_from(Respelling { form: written, spliced: @key, untouched: 0 })
      if not @key.is_empty() { return written }
    }

    loop {
      form = try @make_cheapest()
      if not form.text.is_empty() and not @taken.has(form.text) {
        @taken.add(form.text)
        return form
      }
    }
  }
}

fn Forms.make_cheapest(edit self) -> Form? {
  proposal = try @proposals.pop((a, b) => a < b)
  parent = @respellings[proposal.parent]
  rule = @rules[proposal.rule]
  text = parent.text_for(rule)
  front = text[..proposal.offset] + rule.to
  spliced = front + text[proposal.offset + rule.from.size..]
  form = Form {
    text: unicode.nfc(spliced),
    changes: parent.form.changes + [rule],
    cost: proposal.cost,
  }

  if rule.kind == :spelling {
    @propose_from(Respelling { form, spliced, untouched: front.size })
  }

  form
}

fn Forms.propose_from(edit self, take respelling: Respelling) {
  require respelling.form.cost >= 0

  text = respelling.spliced

  // An earlier way to this text cost no more, so this one only helps if it leaves more to respell.
  if @least_untouched.get(text) is some(least) and least <= respelling.untouched { return }
  @least_untouched[text] = respelling.untouched

  for index, rule in @rules {
    cost = respelling.form.cost + rule.cost
    if @max_cost is some(limit) and cost > limit { continue }
    for offset in respelling.offsets_for(rule) {
      proposal = Proposal { cost, parent: @respellings.size, offset, rule: index }
      @proposals.push(proposal, (a, b) => a < b)
    }
  }

  @respellings.push(respelling)
}

fn Respelling.offsets_for(self, rule: Rule) -> List<Int> {
  text = @text_for(rule)
  var offsets = List<Int>()
  match rule.kind {
    :spelling => for offset in @untouched..text.size {
      if text.bytes[offset..].starts_with(rule.from) { offsets.push(offset) }
    }
    :ending | :link => if text.ends_with(rule.from) { offsets.push(text.size - rule.from.size) }
  }

  offsets
}
