// A slow, plain version of the tool, written from README.md and NOTES.md. It shares the economy's
// data types with the real one, and none of its code.
import big { Integer }
import ./economy { Action, Economy, Formula }
import ./fraction { Fraction }
import ./rounding { Rounding }
import ./trade { ActionId, ItemId }

pub data Exact { top: Integer, bottom: Integer }

fn integer(number: Int) -> Integer { Integer.from_int(number) }

fn whole(number: Int) -> Exact { Exact { top: integer(number), bottom: integer(1) } }

fn exact(number: Fraction) -> Exact {
  Exact { top: Integer.from_i128(number.top), bottom: Integer.from_i128(number.bottom) }
}

fn Exact.times(self, other: Exact) -> Exact {
  Exact { top: @top.mul(other.top), bottom: @bottom.mul(other.bottom) }
}

fn Exact.over(self, divisor: Int) -> Exact { Exact { top: @top, bottom: @bottom.mul_int(divisor) } }

fn Exact.plus(self, other: Exact) -> Exact {
  Exact {
    top: @top.mul(other.bottom).add(other.top.mul(@bottom)),
    bottom: @bottom.mul(other.bottom),
  }
}

fn Exact.minus(self, other: Exact) -> Exact { @plus(Exact { ..other, top: other.top.neg() }) }

fn larger(a: Exact, b: Exact) -> Exact {
  if a.minus(b).top.negative { b } else { a }
}

// Returns none for a fraction, or a number beyond 64 bits.
pub fn Exact.to_int(self) -> Int? {
  division = try @top.div_rem_floor(@bottom)
  if division.remainder.is_zero() { division.quotient.to_int() } else { none }
}

// With no rule, it leaves the amount as it is.
fn rounded(amount: Exact, rule: Rounding?, units: Int) -> Exact {
  how = rule else return amount
  shares = if how.is_per_unit { units } else { 1 }
  share = amount.over(shares).over(how.multiple)
  division = share.top.div_rem_floor(share.bottom) else panic("a bottom is positive")
  versus_half = division.remainder.mul_int(2).compare(share.bottom)
  goes_up = match how.mode {
    :floor => false
    :ceil => not division.remainder.is_zero()
    :half_up => versus_half >= 0
    :half_down => versus_half > 0
    :half_even => versus_half > 0 or (versus_half == 0 and division.quotient.magnitude.is_odd())
  }

  top = division.quotient.add_int(Int(goes_up)).mul_int(how.multiple).mul_int(shares)
  Exact { top, bottom: integer(1) }
}

fn line_total(formula: Formula, batch: Int, rules: [Rounding?]) -> Exact {
  units = if formula.is_flat { 1 } else { batch }
  var total = exact(formula.amount).times(whole(units))
  for stage in formula.stages {
    match stage {
      :round(rule) => total = rounded(total, rules[rule], units)
      :adjust(adjustment) => {
        var part = total.times(exact(adjustment.rate))
        if adjustment.rounded is :part(rule) { part = rounded(part, rules[rule], units) }

        charges = if adjustment.minimum.is_per_unit { units } else { 1 }
        part = larger(part, whole(adjustment.minimum.amount).times(whole(charges)))
        raises = adjustment.kind is :bonus or (adjustment.kind is :fee and formula.side is :pay)
        total = if raises { total.plus(part) } else { larger(total.minus(part), whole(0)) }
        if adjustment.rounded is :total(rule) { total = rounded(total, rules[rule], units) }
      }
    }
  }

  total
}

// Each list has an amount for every item.
pub data Deal { paid: List<Exact>, got: List<Exact> }

fn rules_of(game: Economy, rounds: Bool = true) -> List<Rounding?> {
  var rules = List<Rounding?>()
  for rule in game.rules {
    rules.push(if rounds { rule.rounding } else { none })
  }

  rules
}

pub fn deal(game: Economy, action: Action, batch: Int, rounds: Bool = true) -> Deal {
  rules = rules_of(game, rounds)
  nothing = List.filled(game.items.size, whole(0))
  var totals = Deal { paid: nothing, got: nothing }
  for formula in action.formulas {
    edit total = if formula.side is :pay {
      totals.paid[formula.item]
    } else {
      totals.got[formula.item]
    }

    total = total.plus(line_total(formula, batch, rules))
  }

  totals
}

pub fn Deal.net(self, item: ItemId) -> Int {
  @got[item].minus(@paid[item]).to_int() else panic("a rounded amount is whole")
}

pub fn sizes_covered(action: Action, max_batch: Int) -> List<Int> {
  up_to_limit = List.filled_by(max_batch, below => below + 1)
  allowed = action.batches else return up_to_limit
  both = up_to_limit.filter(batch => allowed.smallest <= batch <= allowed.largest)
  if both.is_empty() { [allowed.smallest] } else { both }
}

// Returns each line that comes to 0 at every size covered, and didn't before: its action, and its
// position among that action's lines.
pub fn emptied_lines(before: Economy, after: Economy, max_batch: Int) -> List<(ActionId, Size)> {
  (old_rules, new_rules) = (rules_of(before), rules_of(after))
  var lines = List<(ActionId, Size)>()
  for id, action in before.actions {
    sizes = sizes_covered(action, max_batch)
    for at, formula in action.formulas {
      if sizes.all(batch => line_total(formula, batch, new_rules).top.is_zero())
          and sizes.any(batch => not line_total(formula, batch, old_rules).top.is_zero()) {
        lines.push((id, at))
      }
    }
  }

  lines
}

// How much a transaction changes each item, scaled up to whole numbers.
type Move = List<Integer>

fn Deal.move(self) -> Move {
  nets = List.filled_by(@got.size, item => @got[item].minus(@paid[item]))
  var scale = integer(1)
  for net in nets { scale = scale.mul(net.bottom) }
  reduced(nets.map(net => quotient(net.top.mul(scale), net.bottom)))
}

fn quotient(top: Integer, bottom: Integer) -> Integer {
  top.div_rounded(bottom, :down) else panic("a divisor is positive")
}

fn reduced(numbers: [Integer]) -> List<Integer> {
  var common = big.Nat.zero()
  for number in numbers { common = common.gcd(number.magnitude) }
  if common.is_zero() { return copy numbers }
  divisor = common.to_integer()
  numbers.map(number => quotient(number, divisor))
}

// All the ways to price the items at which no move so far makes a profit. They're the sums of a few
// edges, which each move cuts back (the double description method). The real judge uses simplex.
type FairPrices { edges: List<Edge>, limit_count: Int }

// `limits` are the ones that it just meets. The first few say that no price is negative.
data Edge { prices: List<Integer>, limits: Set<Int> }

fn FairPrices.new(item_count: Size) -> FairPrices {
  items = List.filled_by(item_count, item => item)
  edges = items.map(priced => Edge {
    prices: items.map(item => integer(Int(item == priced))),
    limits: Set.of(items.filter(item => item != priced)),
  })

  FairPrices { edges, limit_count: item_count }
}

fn FairPrices.add(edit self, move: Move) {
  profits = @edges.map(edge => {
    var total = integer(0)
    for item, change in move { total = total.add(change.mul(edge.prices[item])) }
    total
  })

  if profits.all(profit => profit.sign() <= 0) { return }

  var kept = List<Edge>()
  for at, edge in @edges {
    if profits[at].sign() == 0 {
      kept.push(Edge { ..edge, limits: edge.limits.union(Set.of([@limit_count])) })
    }

    if profits[at].sign() >= 0 { continue }
    kept.push(edge)

    // A new edge lies between this one, where the move loses, and each neighbor where it profits.
    for other_at, other in @edges {
      if profits[other_at].sign() <= 0 { continue }
      var limits = edge.limits.intersection(other.limits)
      if @edges.count(each => each.limits.has_all(limits)) > 2 { continue }
      limits.add(@limit_count)
      between = List.filled_by(move.size, item => {
        edge.prices[item].mul(profits[other_at]).sub(other.prices[item].mul(profits[at]))
      })

      kept.push(Edge { prices: reduced(between), limits })
    }
  }

  @edges = kept
  @limit_count += 1
}

// An item can be had for nothing exactly when its only fair price is 0.
fn FairPrices.has_free_item(self, item_count: Size) -> Bool {
  List
    .filled_by(item_count, item => item)
    .any(item => @edges.all(edge => edge.prices[item].is_zero()))
}

// Has a move for every batch of every action, with none left out as no better than another.
pub type Model { item_count: Size, moves: List<List<Move>> }

pub fn Model.new(game: Economy, max_batch: Int, rounds: Bool = true) -> Model {
  moves = game.actions.map(action => {
    sizes_covered(action, max_batch).map(batch => deal(game, action, batch, rounds).move())
  })

  Model { item_count: game.items.size, moves }
}

pub fn Model.leaks(self, actions: [ActionId]) -> Bool {
  var fair = FairPrices(@item_count)
  for action in actions {
    for move in @moves[action] { fair.add(move) }
  }

  fair.has_free_item(@item_count)
}

// Tries every set of actions, and returns those that leak and have no smaller one inside them.
pub fn Model.leaking_loops(self, max_length: Int) -> List<List<ActionId>> {
  var clean: List<(List<ActionId>, FairPrices)> = [([], FairPrices(@item_count))]
  var loops = List<List<ActionId>>()
  for action, moves in @moves {
    // A set comes after its subsets.
    for at in 0..clean.size {
      actions = clean[at].0 + [ActionId(action)]
      if actions.size > max_length or loops.any(known => known.all(each => actions.has(each))) {
        continue
      }

      var fair = copy clean[at].1
      for move in moves { fair.add(move) }
      if fair.has_free_item(@item_count) {
        loops.push(actions)
      } else {
        clean.push((actions, fair))
      }
    }
  }

  loops.sorted_by(actions => (actions.size, actions[..]))
}
