// Finds an economy's leaks, and gathers what the report says about each.
import ./batches { Gap }
import ./cause { Cause }
import ./economy { Economy }
import ./example
import ./fixes { Trials }
import ./ledger { Replay, gains }
import ./market { Market }
import ./meaning { is_loop_of }
import ./rounding { Batch }
import ./search { Length, Loop }

pub type Finding {
  pub readonly actions: Loop,
  pub readonly replay: Replay,
  pub readonly cause: Cause,
  pub readonly gaps: List<Gap>,
  pub readonly trials: Trials,
}
  claim gains(@replay.steps)

// The report prints nothing else, so the limits that it states are the ones in these claims.
pub type Audit {
  pub readonly game: Economy,
  pub readonly max_length: Length,
  pub readonly max_batch: Batch,
  pub readonly findings: List<Finding>,
}
  // Each step of an example is the file's own trade, at a size that's allowed and covered.
  claim every finding in @findings {
    is_loop_of(@game, finding.replay.steps, finding.actions, @max_batch)
  }

pub fn Audit.new(game: Economy, max_length: Length, max_batch: Batch) -> Audit {
  claim if succeeds {
    result.game == game and result.max_length == max_length and result.max_batch == max_batch
  }

  shops = Market(game, max_batch)
  leaks = search.leaking_loops(shops, max_length)
  trials = fixes.try_all(game, shops, leaks, max_length, max_batch)

  var findings = List<Finding>()
  for at, actions in leaks {
    invariant every finding in findings {
      is_loop_of(game, finding.replay.steps, finding.actions, max_batch)
    }

    var gaps = List<Gap>()
    for action in actions { gaps.append(batches.gaps(game, action, max_batch)) }
    findings.push(Finding {
      actions,
      replay: example.small_example(game, actions, max_batch),
      cause: cause.of_leak(game, actions, max_batch),
      gaps,
      trials: trials[at],
    })
  }

  Audit { game, max_length, max_batch, findings }
}
