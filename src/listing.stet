// The loops that `check` lists for an economy, with those that are meant to pay set apart.
import ./economy { Economy }
import ./meaning { can_leak }
import ./rounding { Batch }
import ./search { Length, Loop, has_loop_within }

// Each list has its shortest loops first.
pub data Listing { leaks: List<Loop>, intended: List<Loop> }

pub fn Listing.new(game: Economy, found: [Loop]) -> Listing {
  // An `intended` line takes out no leak but the one that it names.
  claim every actions: Loop {
    result.leaks.has(actions) == (found.has(actions) and not game.intended.has(actions))
      and result.intended.has(actions) == (found.has(actions) and game.intended.has(actions))
  }

  loops = found.sorted_by(actions => (actions.size, actions[..]))
  Listing {
    leaks: loops.filter(actions => not game.intends(actions)),
    intended: loops.filter(actions => game.intends(actions)),
  }
}

// Each loop does gain, and is set apart exactly when it's marked.
pub spec fn Listing.is_true_of(self, game: Economy, max_batch: Batch) -> Bool {
  (every leak in @leaks {
    can_leak(game, leak, max_batch) and not game.intended.has(leak)
  })
    and (every marked in @intended {
      can_leak(game, marked, max_batch) and game.intended.has(marked)
    })
}

// No loop within the limits leaks, unless one that's listed is inside it.
pub spec fn Listing.is_complete(self, game: Economy, max_length: Length, max_batch: Batch) -> Bool {
  every actions: Loop {
    if actions.size <= max_length and can_leak(game, actions, max_batch) {
      has_loop_within(@leaks, actions) or has_loop_within(@intended, actions)
    }
  }
}
