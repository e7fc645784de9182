import ./model
import ./parse { parse_economy }
import ./samples

// Returns the best and worst batch for each item whose rate varies.
fn extremes(action: Str, max_batch: Batch = 100) -> List<(Int, Int)> {
  gaps(parse_economy("items gold ore\n{action}"), 0, max_batch)
    .map(gap => (Int(gap.best.batch), Int(gap.worst.batch)))
}

test "rounding a batch's total favors some sizes" {
  expect extremes("shop buy\npay 2.7 gold, round floor\nget 1 ore") == [(1, 10)]
  expect extremes("shop buy\npay 2.7 gold, round ceil\nget 1/3 ore, round floor")
    == [(10, 1), (3, 1)]
}

test "rounding per unit favors none" {
  expect extremes("shop buy\npay 2.7 gold, round floor per unit\nget 1 ore").is_empty()
}

test "only the sizes within both limits are compared" {
  buy = "shop buy, batch 2..9\npay 2.7 gold, round floor\nget 1 ore"
  expect extremes(buy) == [(2, 3)]
  expect extremes(buy, max_batch: each(1, 2)).is_empty()
}

type Limit = Int where 1 <= it <= 60

test "a gap has the smallest batches with the model's best and worst rates" (
  seed: u32,
  max_batch: Limit,
) {
  game = samples.random_economy(seed)
  for id, action in game.actions {
    sizes = model.sizes_covered(action, max_batch)
    deals = sizes.map(batch => model.deal(game, action, batch))
    var expected = Set<(Int, Int, Int)>()
    for item in 0..game.items.size {
      // Floats can tell any two rates of such small numbers apart.
      rates = List.filled_by(sizes.size, at => F64(deals[at].net(item)) / F64(sizes[at]))
      best = rates.find_max_by(rate => rate) else panic("some size is covered")
      worst = rates.find_min_by(rate => rate) else panic("some size is covered")
      if best != worst { expected.add((item, sizes[best], sizes[worst])) }
    }

    found = gaps(game, id, max_batch)
    expect Set.of(found.map(gap => (Int(gap.item), Int(gap.best.batch), Int(gap.worst.batch))))
      == expected
  }
}

fn best_sizes(action: Str) -> List<Int> {
  game = parse_economy("items gold ore\n{action}")
  best_trades(game, 0, Batches { smallest: 1, largest: 6 }).map(deal => Int(deal.batch))
}

test "only the batches that nothing beats are kept, and the smallest wins a tie" {
  expect best_sizes("shop buy\npay 3 gold\nget 1 ore") == [1]
  expect best_sizes("shop buy\npay 2.5 gold, round ceil\nget 1 ore") == [2]
  expect best_sizes("shop buy\npay 9 gold flat\nget 1 ore") == [6]
  expect best_sizes("shop buy\npay 9 gold flat\nget 1/2 ore, round ceil") == [1, 3, 5, 6]
}

test "the best case is as good as every batch" (seed: u32) {
  game = samples.random_economy(seed)
  trades = List.filled_by(7, below => game.trade(0, below + 1))
  best = best_case(trades) else panic("the amounts are small")
  expect trades.all(deal => can_replace(best, deal))
}
