// Random economies, and a slow way to find their leaks, for other modules' tests.
import random
import ./economy { Economy }
import ./judge
import ./parse
import ./rounding { Batch }
import ./trade { ActionId, Trade }

fn pick(edit rng: random.Rng, options: [Str]) -> Text { options[rng.below(options.size)] }

// Every item is worth about the same, so many loops are close to breaking even.
pub fn random_economy(seed: u32) -> Economy {
  var rng = random.new(seed)
  modes = ["floor", "floor", "ceil", "half-up", "half-even per unit"]
  items = ["gold", "ore", "bar", "gem", "dust"][..3 + rng.below(3)]
  var text = "items gold ore bar gem dust\nfee tax 10%, round fee {pick(edit rng, modes)}\n"
  for action in 0..7 {
    text.add("shop a{action}{pick(edit rng, ["", "", ", batch 1..3", ", batch 2..9"])}\n")
    for swap in 0..=Int(rng.below(3) == 0) {
      // Long loops are rare by chance, so half of the economies pass their items around a ring.
      is_ring = swap == 0 and seed % 2 == 0
      from = if is_ring { action % items.size } else { rng.below(items.size) }
      to = (from + 1 + if is_ring { 0 } else { rng.below(items.size - 1) }) % items.size
      text.add("pay {pick(edit rng, ["3", "3.3", "3.5"])} {items[from]}, ")
      text.add("round {pick(edit rng, modes)}{pick(edit rng, ["", ", tax"])}\n")
      text.add("get {pick(edit rng, ["2.6", "3", "3.25", "3.5"])} {items[to]}, ")
      text.add("round {pick(edit rng, modes)}\n")
    }

    if rng.below(6) == 0 { text.add("pay 1 gold flat\n") }
    if rng.below(6) == 0 { text.add("pay 0.4 {pick(edit rng, items)}, round floor\n") }
  }

  parse.parse_economy(text)
}

// Hands every batch of every action to the judge, with none left out as no better than another.
pub fn leaks_slowly(game: Economy, actions: [ActionId], max_batch: Batch) -> Bool {
  var trades = List<Trade>()
  for action in actions {
    for batch in 1..=max_batch {
      if game.actions[action].batches is some(sizes)
          and not (sizes.smallest <= batch <= sizes.largest) {
        continue
      }

      trades.push(game.trade(action, batch))
    }
  }

  judge.find_leak(trades) is not none
}

// Tries every set of actions. A set comes after its subsets, as its bits make a larger number.
pub fn loops_slowly(game: Economy, max_length: Int, max_batch: Batch) -> List<List<ActionId>> {
  var loops = List<List<ActionId>>()
  for bits in 1..1 << game.actions.size {
    var actions = List<ActionId>()
    for action in 0..game.actions.size {
      if ((bits >> action) & 1) == 1 { actions.push(action) }
    }

    if actions.size > max_length or loops.any(known => known.all(action => actions.has(action))) {
      continue
    }

    if leaks_slowly(game, actions, max_batch) { loops.push(actions) }
  }

  loops.sorted_by(actions => (actions.size, actions[..]))
}
