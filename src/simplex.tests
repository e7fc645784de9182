type Change = Int where -4 <= it <= 3

fn integers(numbers: [Int]) -> List<Integer> { numbers.map(number => Integer.from_int(number)) }

fn small(numbers: [Integer]) -> List<Int> {
  numbers.map(number => number.to_int() else panic("it's small"))
}

// Either answer is evidence that the other is impossible, so checking it needs no second solver.
test "the answer is a mix that gains, or prices at which nothing does" (moves: List<[Change; 4]>) {
  match solve(moves.map(move => move.map(change => Integer.from_int(change))), 4) {
    :mix(found) => {
      counts = small(found)
      var totals = [0; 4]
      for at, move in moves {
        for item in 0..4 { totals[item] += counts[at] * move[item] }
      }

      expect counts.all(count => count >= 0)
      expect totals.all(total => total >= 0) and totals.any(total => total > 0)
    }
    :prices(found) => {
      prices = small(found)
      expect prices.all(price => price > 0)
      for move in moves {
        expect [0, 1, 2, 3].sum(item => prices[item] * move[item]) <= 0
      }
    }
  }
}

test "a margin of one coin in a quintillion is told from none" {
  price = 1_000_000_000_000_000_000
  expect solve([integers([-price, 1]), integers([price + 1, -1])], 2) is :mix(_)
  expect solve([integers([-price, 1]), integers([price, -1])], 2) is :prices(_)
}
