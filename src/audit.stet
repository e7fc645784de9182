// Finds an economy's leaks, and gathers what the report says about each.
import ./batches { Gap }
import ./economy { Economy }
import ./example
import ./ledger { Replay, gains }
import ./market { Market }
import ./rounding { Batch }
import ./search { Length, Loop }

// The report prints no loop that isn't one of these.
pub type Finding {
  pub readonly actions: Loop,
  pub readonly replay: Replay,
  pub readonly gaps: List<Gap>,
}
  claim gains(@replay.steps)

pub fn findings(game: Economy, max_length: Length, max_batch: Batch) -> List<Finding> {
  var found = List<Finding>()
  for actions in search.leaking_loops(Market(game, max_batch), max_length) {
    var gaps = List<Gap>()
    for action in actions { gaps.append(batches.gaps(game, action, max_batch)) }
    found.push(Finding { actions, replay: example.small_example(game, actions, max_batch), gaps })
  }

  found
}
