import random
import ./economy { RuleId }
import ./rounding { Mode }
import ./samples { Sample }

test "only the words that change are touched" {
  (before, replacement, after) = each(
    ("floor", "ceil", "ceil"),
    ("버림", "half-up", "반올림"),
    ("\u{1107}\u{1165}\u{1105}\u{1175}\u{11b7}  to 10", "half-even to 10", "오사오입  to 10"),
    ("버림", "floor per unit", "버림 per unit"),
    ("floor to 1", "floor per unit", "floor to 1 per unit"),
    ("floor\tper\u{3000}batch", "floor per unit", "floor\tper\u{3000}unit"),
    ("올림 to 1,000  per  unit", "ceil to 1000", "올림 to 1,000  per  batch"),
    ("올림 to 1,000  per  unit", "ceil per unit", "올림  per  unit"),
    ("ceil to\t010", "ceil", "ceil"),
  )
  ending = each("", "\r\n", ",", " , round floor\n", "\t# round floor per unit, 버림\n\n")
  start = "items unit round\r\nshop round\r\n  get 1 round\n\tpay 1,000.5 unit,  round  "
  plan = Map.of_pairs([(RuleId(0), words.rounding_rule(replacement.words().list()))])
  expect rewrite("{start}{before}{ending}", plan) == "{start}{after}{ending}".bytes
}

test "a declaration's rule is found after a byte-order mark, and among other clauses" {
  (kind, rounded) =
    each(("fee", "total"), ("fee", "fee"), ("bonus", "bonus"), ("discount", "discount"))
  start =
    "\u{feff}{kind} floor 5%,{if kind == "fee" { " min 1 per unit," } else { "" }} round {rounded}"
  rest = "\nitems gold\nshop swap\npay 1 gold\nget 1 gold"
  plan = Map.of_pairs([(RuleId(0), Rounding { mode: :ceil })])
  expect rewrite("{start} floor{rest}", plan) == "{start} ceil{rest}".bytes
}

test "several rules on a line are told apart" {
  start = "items 금\nshop swap\nget 1 금\npay 2.5 \u{1100}\u{1173}\u{11b7}"
  plan = Map.of_pairs([
    (RuleId(0), Rounding { mode: :floor, is_per_unit: true }),
    (RuleId(2), Rounding { mode: :ceil }),
  ])
  expect rewrite("{start}, round floor, round floor, round floor", plan)
    == "{start}, round floor per unit, round floor, round ceil".bytes
}

test "a random plan changes just its own lines of a random file" (seed: u32) {
  sample = Sample(seed)
  var rng = random.new(seed), plan = Plan(), expected = copy sample.game, changed = Set<Int>()
  for id, rule in sample.game.rules {
    replacement = rounding.alternatives(rule.rounding).get(rng.below(12)) else continue
    plan[id] = replacement
    expected.rules[id].rounding = replacement
    changed.add(rule.line_number)
  }

  text = rewrite(sample.text, plan).utf8_lossy()
  expect parse_economy(text) == expected
  expect text.count("\n") == sample.text.count("\n")
  for at, line in sample.text.lines() { expect (text.lines()[at] != line) == changed.has(at + 1) }
}
