// What the search finds in an economy as it's written. `check` and `fix` both begin with this, and
// judge each change against it.
import ./economy { Economy }
import ./market { Market }
import ./meaning { can_leak }
import ./rounding { Batch }
import ./search { Length, Loop, misses_none }

pub type Survey {
  pub readonly game: Economy,
  pub readonly max_length: Length,
  pub readonly max_batch: Batch,
  pub readonly shops: Market,
  pub readonly loops: List<Loop>,  // all that were found, whatever their cause, and intended or not
}
  claim @shops.stands_for(@game, @max_batch) and @shops.keeps_to(@game, @max_batch)
  claim every actions in @loops { can_leak(@game, actions, @max_batch) }
  claim misses_none(@loops, @shops, @max_length)

pub fn Survey.new(game: Economy, max_length: Length, max_batch: Batch) -> Survey {
  claim if succeeds {
    result.game == game and result.max_length == max_length and result.max_batch == max_batch
  }

  shops = Market(game, max_batch)
  loops = search.leaking_loops(shops, max_length)
  Survey { game, max_length, max_batch, shops, loops }
}
