// The `check` command, which finds an economy's leaks and gathers what the report says about each.
import ./batches { Gap }
import ./cause { Cause }
import ./economy { Economy }
import ./example
import ./ledger { Replay, gains }
import ./listing { Listing }
import ./meaning { can_leak, is_loop_of }
import ./rounding { Batch }
import ./search { Length, Loop }
import ./suggestions { Trials }
import ./survey { Survey }

pub type Finding {
  pub readonly actions: Loop,
  pub readonly replay: Replay,
  pub readonly cause: Cause,
  pub readonly gaps: List<Gap>,
  pub readonly trials: Trials,
}
  claim gains(@replay.steps)

// The report prints nothing else, so the limits that it states are the ones in these claims.
pub type Audit {
  pub readonly game: Economy,
  pub readonly max_length: Length,
  pub readonly max_batch: Batch,
  pub readonly listed: Listing,
  pub readonly findings: List<Finding>,
}
  claim @listed.is_true_of(@game, @max_batch)
  claim @listed.is_complete(@game, @max_length, @max_batch)
  claim @findings.map(finding => finding.actions) == @listed.leaks
  // Each step of an example is the file's own trade, at a size that's allowed and covered.
  claim every finding in @findings {
    is_loop_of(@game, finding.replay.steps, finding.actions, @max_batch)
  }
  // A suggestion closes its leak at every batch size that's covered.
  claim every finding in @findings {
    every suggestion in finding.trials.suggestions {
      suggestion.closes(@game, finding.actions, @max_batch)
    }
  }
  // If it opens another, or brings a hidden one to light, it says so.
  claim every finding in @findings {
    every suggestion in finding.trials.suggestions {
      suggestion.warns_of_all(@game, @listed.leaks + @listed.intended, @max_length, @max_batch)
    }
  }
  // It names every line that it empties.
  claim every finding in @findings {
    every suggestion in finding.trials.suggestions {
      suggestion.names_all_emptied(@game, @max_batch)
    }
  }

pub fn Audit.new(game: Economy, max_length: Length, max_batch: Batch) -> Audit {
  claim if succeeds {
    result.game == game and result.max_length == max_length and result.max_batch == max_batch
  }

  found = Survey(game, max_length, max_batch)
  prove every actions: Loop {
    if actions.size <= max_length and can_leak(game, actions, max_batch) {
      search.has_loop_within(found.loops, actions)
    }
  }

  listed = Listing(game, found.loops)
  trials = suggestions.try_all(found)

  var findings = List<Finding>()
  for actions in listed.leaks {
    invariant every finding in findings {
      every suggestion in finding.trials.suggestions { suggestion.is_true(found, finding.actions) }
    }

    var gaps = List<Gap>()
    for action in actions { gaps.append(batches.gaps(game, action, max_batch)) }
    findings.push(Finding {
      actions,
      replay: example.small_example(game, actions, max_batch),
      cause: cause.of_leak(game, actions, max_batch),
      gaps,
      trials: trials[actions],
    })
  }

  prove every actions in found.loops { (listed.leaks + listed.intended).has(actions) }
  Audit { game, max_length, max_batch, listed, findings }
}
