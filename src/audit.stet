// Finds an economy's leaks, and gathers what the report says about each.
import ./batches { Gap }
import ./cause { Cause }
import ./economy { Economy }
import ./example
import ./suggestions { Trials }
import ./ledger { Replay, gains }
import ./survey { Survey }
import ./meaning { can_leak, is_inside, is_loop_of }
import ./rounding { Batch }
import ./search { Length, Loop }

pub type Finding {
  pub readonly actions: Loop,
  pub readonly replay: Replay,
  pub readonly cause: Cause,
  pub readonly gaps: List<Gap>,
  pub readonly trials: Trials,
}
  claim gains(@replay.steps)

// The report prints nothing else, so the limits that it states are the ones in these claims.
pub type Audit {
  pub readonly game: Economy,
  pub readonly max_length: Length,
  pub readonly max_batch: Batch,
  pub readonly findings: List<Finding>,  // including the intended loops
}
  // Each step of an example is the file's own trade, at a size that's allowed and covered.
  claim every finding in @findings {
    is_loop_of(@game, finding.replay.steps, finding.actions, @max_batch)
  }
  // No loop within the limits leaks, unless one that's reported uses only some of its actions.
  claim every actions: Loop {
    if actions.size <= @max_length and can_leak(@game, actions, @max_batch) {
      any finding in @findings { is_inside(finding.actions, actions) }
    }
  }
  // A suggestion closes its leak at every batch size that's covered.
  claim every finding in @findings {
    every suggestion in finding.trials.suggestions {
      suggestion.closes(@game, finding.actions, @max_batch)
    }
  }
  // If it opens another, or brings a hidden one to light, it says so.
  claim every finding in @findings {
    every suggestion in finding.trials.suggestions {
      suggestion.warns_of_all(@game, @findings.map(each => each.actions), @max_length, @max_batch)
    }
  }
  // It names every line that it empties.
  claim every finding in @findings {
    every suggestion in finding.trials.suggestions {
      suggestion.names_all_emptied(@game, @max_batch)
    }
  }

pub fn Audit.new(game: Economy, max_length: Length, max_batch: Batch) -> Audit {
  claim if succeeds {
    result.game == game and result.max_length == max_length and result.max_batch == max_batch
  }

  found = Survey(game, max_length, max_batch)
  leaks = found.loops
  prove every actions: Loop {
    if actions.size <= max_length and can_leak(game, actions, max_batch) {
      search.has_loop_within(leaks, actions)
    }
  }

  trials = suggestions.try_all(found)

  var findings = List<Finding>()
  for at, actions in leaks {
    invariant findings.size == at
      and (every i in 0..at {
        findings[i].actions == leaks[i] and findings[i].trials == trials[i]
      })

    invariant every finding in findings {
      is_loop_of(game, finding.replay.steps, finding.actions, max_batch)
    }

    var gaps = List<Gap>()
    for action in actions { gaps.append(batches.gaps(game, action, max_batch)) }
    findings.push(Finding {
      actions,
      replay: example.small_example(game, actions, max_batch),
      cause: cause.of_leak(game, actions, max_batch),
      gaps,
      trials: trials[at],
    })
  }

  prove findings.map(each => each.actions) == leaks
  Audit { game, max_length, max_batch, findings }
}

// Returns the findings that are numbered and counted.
pub fn Audit.leaks(self) -> List<Finding> {
  // An `intended` line takes out no leak but the one that it names.
  claim every finding in @findings {
    result.has(finding) == not @game.intended.has(finding.actions)
  }

  @findings.filter(finding => not @game.intends(finding.actions))
}

pub fn Audit.intended_loops(self) -> List<Loop> {
  claim every actions: Loop {
    result.has(actions)
      == (@game.intended.has(actions) and @findings.any(finding => finding.actions == actions))
  }

  @findings.map(finding => finding.actions).filter(actions => @game.intends(actions))
}
