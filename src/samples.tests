// Random economies for other modules' tests.
import random
import ./economy {
  Action, Adjustment, Batches, Economy, Formula, Kind, Minimum, Rule, RuleId, Side,
}
import ./fraction { Fraction }
import ./rounding { Mode, Rounding }
import ./trade { ActionId, ItemId }

// Limits at which the model can search a sample in good time.
pub type FewActions = Int where 1 <= it <= 6
pub type SmallBatch = Int where 1 <= it <= 40

// An economy file, and what it's meant to say. Each part is added to both at once.
pub type Sample {
  pub text: Text = "",
  pub game: Economy = Economy {},
  rng: random.Rng,
  adjustments: Map<Text, Adjustment> = Map(),
}

pub fn random_economy(seed: u32) -> Economy { Sample(seed).game }

// Every item is worth about the same, so many loops are close to breaking even.
pub fn Sample.new(seed: u32) -> Sample {
  var sample = Sample { rng: random.new(seed) }
  sample.game.items = ["gold", "ore", "bar", "gem", "dust"]
  sample.text = "items gold ore bar gem dust"
  sample.add_adjustment(:fee, "tax")
  sample.add_adjustment(:discount, "guild")
  sample.add_adjustment(:bonus, "event")

  // Long loops are rare by chance, so half of the economies pass their items around a ring.
  item_count = 3 + sample.rng.below(3)
  for _ in 0..7 { sample.add_action(item_count, is_ring: seed % 2 == 0) }
  sample
}

// Marks some of the loops as intended. For some others, it marks one action more or less.
pub fn with_intended(take plain: Sample, loops: [List<ActionId>]) -> Sample {
  var sample = plain
  for actions in reverse loops {
    if sample.one_in(3) { continue }
    var marked = copy actions
    if sample.one_in(3) {
      other = sample.rng.below(sample.game.actions.size)
      if marked.has(other) { marked.retain(action => action != other) } else { marked.push(other) }
    }

    if marked.is_empty() { continue }
    sample.game.intended.push(marked.sorted())
    sample.rng.shuffle(edit marked)
    sample.text.add("\nintended {marked.map(action => "a{action}").join(" ")}")
  }

  sample
}

fn Sample.pick<T: Copy>(edit self, options: [T]) -> T { options[@rng.below(options.size)] }

fn Sample.one_in(edit self, odds: Int) -> Bool { @rng.below(odds) == 0 }

fn Sample.line_number(self) -> Int { @text.count("\n") + 1 }

fn Sample.add_rule(edit self, subject: Str) -> RuleId {
  (word, mode) = @pick([
    ("floor", Mode.floor),
    ("floor", Mode.floor),
    ("ceil", Mode.ceil),
    ("half-up", Mode.half_up),
    ("half-down", Mode.half_down),
    ("half-even", Mode.half_even),
  ])
  multiple = if @one_in(12) { @pick([2, 3, 3, 4, 10]) } else { 1 }
  is_per_unit = @one_in(3)
  @text.add(" {word}")
  if multiple > 1 { @text.add(" to {multiple}") }
  if is_per_unit { @text.add(" per unit") }

  rounding = Rounding { mode, multiple, is_per_unit }
  @game.rules.push(Rule { line_number: @line_number(), subject, rounding })
  @game.rules.size - 1
}

fn Sample.add_adjustment(edit self, kind: Kind, name: Str) {
  (percent, bottom) = @pick([("10%", 10), ("5%", 20), ("12.5%", 8)])
  @text.add("\n{kind.name} {name} {percent}, ")
  var adjustment = Adjustment { kind, rate: Fraction { top: 1, bottom }, rounded: :nothing }
  if @one_in(4) {
    @text.add("unrounded")
  } else if @one_in(2) {
    @text.add("round total")
    adjustment.rounded = :total(@add_rule("the total after {name}"))
  } else {
    @text.add("round {kind.name}")
    adjustment.rounded = :part(@add_rule("the {kind.name} {name}"))
  }

  if kind is :fee and @one_in(2) {
    adjustment.minimum = Minimum { amount: @pick([1, 1, 4]), is_per_unit: @one_in(4) }
    @text.add(", min {adjustment.minimum.amount}")
    if adjustment.minimum.is_per_unit { @text.add(" per unit") }
  }

  @adjustments[name] = adjustment
}

fn Sample.add_action(edit self, item_count: Int, is_ring: Bool) {
  id = @game.actions.size
  @text.add("\n{@pick(["shop", "recipe", "salvage"])} a{id}")
  @game.actions.push(Action { name: "a{id}", line_number: @line_number() })
  if @one_in(2) {
    (smallest, largest) = @pick([(1, 3), (1, 3), (2, 9), (2, 9), (5, 5), (10, 99)])
    @text.add(", batch {smallest}..{largest}")
    @game.actions[id].batches = Batches { smallest, largest }
  }

  for swap in 0..=Int(@one_in(3)) {
    is_next = is_ring and swap == 0
    from = if is_next { id % item_count } else { @rng.below(item_count) }
    to = (from + 1 + if is_next { 0 } else { @rng.below(item_count - 1) }) % item_count
    @add_formula(:pay, from, @pick([("3", 3, 1), ("3.3", 33, 10), ("10/3", 10, 3), ("3.5", 7, 2)]))
    @add_formula(:get, to, @pick([("2.6", 13, 5), ("3", 3, 1), ("3.25", 13, 4), ("3.5", 7, 2)]))
  }

  if @one_in(6) { @add_formula(:pay, 0, ("1", 1, 1), is_flat: true) }
  if @one_in(6) { @add_formula(:pay, @rng.below(item_count), ("0.4", 2, 5)) }
}

// `number` has the amount as it's written, and then its top and bottom.
fn Sample.add_formula(
  edit self,
  side: Side,
  item: ItemId,
  number: (Str, Int, Int),
  is_flat: Bool = false,
) {
  id = @game.actions.size - 1
  subject = "{@game.items[item]} in a{id}"
  @text.add("\n{side.name} {number.0} {@game.items[item]}{if is_flat { " flat" } else { "" }}")
  var formula = Formula {
    line_number: @line_number(),
    side,
    item,
    amount: Fraction { top: number.1, bottom: number.2 },
    is_flat,
  }

  var is_whole = number.2 == 1
  for _ in 0..@pick([0, 0, 0, 1, 1, 2]) {
    if @one_in(3) {
      @text.add(", round")
      formula.stages.push(:round(@add_rule(subject)))
      is_whole = true
    }

    name = if @one_in(2) { "tax" } else if side is :pay { "guild" } else { "event" }
    @text.add(", {name}")
    formula.stages.push(:adjust(@adjustments[name]))
    rounded = @adjustments[name].rounded
    is_whole = rounded is :total(_) or (is_whole and rounded is :part(_))
  }

  if not is_whole or @one_in(4) {
    @text.add(", round")
    formula.stages.push(:round(@add_rule(subject)))
  }

  @game.actions[id].formulas.push(formula)
}
