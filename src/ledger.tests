import ./trade { Flow }

type Few = Int where 0 <= it <= 5
type Repeats = Int where 1 <= it <= 5

// What a transaction takes and gives of two items.
data Swap { paid: [Few; 2], got: [Few; 2], times: Repeats = 1 }

fn replay(swaps: [Swap]) -> Replay {
  Replay(swaps.map(swap => {
    flows = List.filled_by(2, item => Flow { item, paid: swap.paid[item], got: swap.got[item] })
    Step { trade: Trade { action: 0, batch: 1, flows }, times: Integer.from_int(swap.times) }
  }))
}

// Plays one transaction at a time, and returns what's left, or none if the player runs short.
fn play_singly(swaps: [Swap], item: ItemId, start: Int) -> Int? {
  var held = start
  for swap in swaps {
    for _ in 0..swap.times {
      if held < swap.paid[item] { return none }
      held += swap.got[item] - swap.paid[item]
    }
  }

  held
}

test "a replay starts with just enough, and ends as playing it singly does" (swaps: List<Swap>) {
  for account in replay(swaps).accounts {
    start = account.held[0].to_int() else panic("it's small")
    expect play_singly(swaps, account.item, start) == account.held[swaps.size].to_int()
    expect play_singly(swaps, account.item, start - 1) is none
  }
}

test "a leak has more of something and less of nothing" {
  buy = Swap { paid: [2, 0], got: [0, 1], times: 2 }
  expect replay([buy, Swap { paid: [0, 2], got: [5, 0] }]).is_leak()
  expect not replay([buy, Swap { paid: [0, 2], got: [4, 0] }]).is_leak()
  expect not replay([buy, Swap { paid: [0, 3], got: [5, 0] }]).is_leak()
  expect not replay([]).is_leak()
}
