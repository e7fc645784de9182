// Finds an economy's leaks, and gathers what the report says about each.
import ./batches { Gap }
import ./cause { Cause }
import ./economy { Economy }
import ./example
import ./fixes { Trials }
import ./ledger { Replay, gains }
import ./market { Market }
import ./rounding { Batch }
import ./search { Length }

// The report prints no loop that isn't one of these.
pub type Finding {
  pub readonly replay: Replay,
  pub readonly cause: Cause,
  pub readonly gaps: List<Gap>,
  pub readonly trials: Trials,
}
  claim gains(@replay.steps)

pub fn findings(game: Economy, max_length: Length, max_batch: Batch) -> List<Finding> {
  shops = Market(game, max_batch)
  leaks = search.leaking_loops(shops, max_length)
  trials = fixes.try_all(game, shops, leaks, max_length, max_batch)

  var found = List<Finding>()
  for at, actions in leaks {
    var gaps = List<Gap>()
    for action in actions { gaps.append(batches.gaps(game, action, max_batch)) }
    found.push(Finding {
      replay: example.small_example(game, actions, max_batch),
      cause: cause.of_leak(game, actions, max_batch),
      gaps,
      trials: trials[at],
    })
  }

  found
}
