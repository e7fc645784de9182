// Finds the single rounding changes that `check` suggests for each leak, by trying them all.
part proofs/suggestions

import ./aftermath { differs_only_in }
import ./economy { Economy, Overflow, RuleId }
import ./emptied { Line, emptied_lines, names_each }
import ./ledger { Run, gains }
import ./market { Market }
import ./meaning { can_leak, has_all_users, is_inside, line_total, with_rule }
import ./rounding { Batch, Rounding, alternatives }
import ./search { Length, Loop, has_loop_within, is_within }
import ./survey { Survey }
import ./trade { ActionId }
import ./workbench { Workbench }

// A change after which a leak's own actions can't gain at any batch size that's covered.
pub data Suggestion {
  rule: RuleId,
  replacement: Rounding,
  // Every loop that the search finds with the change made, and not without it.
  other_leaks: List<Loop>,
  emptied: List<Line>,  // in file order
}

pub data Trials { count: Int = 0, suggestions: List<Suggestion> = [] }

// With the change made, no loop of these actions gains.
pub spec fn Suggestion.closes(self, game: Economy, actions: [ActionId], max_batch: Batch) -> Bool {
  not can_leak(with_rule(game, @rule, @replacement), actions, max_batch)
}

// With the change made, any loop that leaks has one inside it that the change warns of, or one of
// `leaks` that the change leaves open.
pub spec fn Suggestion.warns_of_all(
  self,
  game: Economy,
  leaks: [Loop],
  max_length: Length,
  max_batch: Batch,
) -> Bool {
  every actions: Loop {
    if actions.size <= max_length
        and can_leak(with_rule(game, @rule, @replacement), actions, max_batch) {
      has_loop_within(@other_leaks, actions)
        or (any leak in leaks {
          @leaves_open(game, leak, max_batch) and is_inside(leak, actions)
        })
    }
  }
}

// The loop doesn't use the changed rule, or it gains all the same.
spec fn Suggestion.leaves_open(self, game: Economy, leak: [ActionId], max_batch: Batch) -> Bool {
  (every id, action in game.actions { not (leak.has(id) and meaning.action_uses(action, @rule)) })
    or not @closes(game, leak, max_batch)
}

pub spec fn Suggestion.names_all_emptied(self, game: Economy, max_batch: Batch) -> Bool {
  every action: ActionId {
    names_each(@emptied, action, game, with_rule(game, @rule, @replacement), max_batch)
  }
}

pub spec fn Suggestion.is_true(self, before: Survey, leak: Loop) -> Bool {
  @closes(before.game, leak, before.max_batch)
    and @warns_of_all(before.game, before.loops, before.max_length, before.max_batch)
    and @names_all_emptied(before.game, before.max_batch)
}

// A rule, the actions that use it, and the positions of the survey's loops that have any of those.
data Reach { rule: RuleId, users: List<ActionId>, affected: List<Int> }

// A change, and the position of a loop that it closes.
data Closing { at: Int, suggestion: Suggestion }

// What one change does to the loops that the search finds.
data Outcome {
  closed: List<Int> = [],      // positions among the survey's loops
  uncovered: List<Loop> = [],  // longer forms of those, which they had hidden
  opened: List<Loop> = [],     // loops that couldn't gain before
}

// Returns the trials for each of the survey's loops. Loops that share a rule share the work.
pub fn try_all(before: Survey) -> Map<Loop, Trials> {
  claim every leak in before.loops { result.has(leak) }
  claim every leak, tried in result {
    every suggestion in tried.suggestions { suggestion.is_true(before, leak) }
  }

  var trials = List.filled(before.loops.size, Trials {}), bench = Workbench(before)
  for rule, users in before.game.rule_users() {
    invariant bench.is_copy_of(before) and are_true(trials, before)

    reach = Reach { rule, users, affected: loops_using(users, before.loops) }
    if reach.affected.is_empty() { continue }

    for replacement in alternatives(before.game.rules[rule].rounding) {
      invariant bench.is_copy_of(before) and are_true(trials, before)

      for at in reach.affected { trials[at].count += 1 }
      for closing in take try_one(edit bench, before, reach, replacement) {
        trials[closing.at].suggestions.push(closing.suggestion)
      }
    }
  }

  var by_loop = Map<Loop, Trials>()
  for at, tried in take trials { by_loop[before.loops[at]] = tried }
  by_loop
}

fn loops_using(actions: [ActionId], loops: [Loop]) -> List<Int> {
  claim has_all_affected(result, loops, actions)

  wanted = Set.of(actions)
  List.filled_by(loops.size, at => at).filter(at => loops[at].any(action => wanted.has(action)))
}

fn try_one(
  edit bench: Workbench,
  before: Survey,
  reach: Reach,
  replacement: Rounding,
) -> List<Closing> {
  proved require bench.is_copy_of(before), has_all_users(reach.users, before.game, reach.rule)
  proved require has_all_affected(reach.affected, before.loops, reach.users)
  claim bench.is_copy_of(before)
  claim every closing in result {
    0 <= closing.at < before.loops.size
      and closing.suggestion.is_true(before, before.loops[closing.at])
  }

  // A change that makes an amount overflow isn't suggested.
  bench.switch_to(before, reach.rule, replacement, reach.users) catch Overflow(_) { return [] }
  lines = emptied_lines(before.game, bench.game, reach.users, before.max_batch) catch Overflow(_) {
    panic("these lines were worked out for the offers")
  }

  outcome = outcome_of(before, bench.shops, reach)
  var closings = List<Closing>()
  for at in outcome.closed {
    other_leaks = outcome.warnings_for(before.loops[at])
    suggestion = Suggestion { rule: reach.rule, replacement, other_leaks, emptied: lines }
    proof market.allows_every_leak(bench.shops, bench.game, before.max_batch)
    proof warning_is_complete(suggestion, before, bench.shops, reach.users)
    proof only_users_are_emptied(suggestion, before.game, reach.users, before.max_batch)
    closings.push(Closing { at, suggestion })
  }

  closings
}

fn outcome_of(before: Survey, after: Market, reach: Reach) -> Outcome {
  proved require differs_only_in(after, before.shops, reach.users)
  proved require has_all_affected(reach.affected, before.loops, reach.users)
  claim result.closed.is_empty()
    or misses_no_new_leak(result.uncovered + result.opened, before, after, reach.users)
  claim every at in result.closed {
    0 <= at < before.loops.size
      and (every run: Run {
        not (after.allows(run.steps, before.loops[at]) and gains(run.steps))
      })
  }

  // A change that closes nothing isn't suggested, so there's no need to search for what it opens.
  closed = reach.affected.filter(at => not after.leaks(before.loops[at]))
  if closed.is_empty() { return Outcome {} }

  closed_loops = Set.of(closed.map(at => before.loops[at]))
  still_open = before.loops.filter(leak => not closed_loops.has(leak))
  others = aftermath.newly_found(before, after, reach.users, still_open)

  prove every leak in still_open {
    before.loops.has(leak) and stays_open(leak, after, reach.users)
  }

  prove misses_no_new_leak(others, before, after, reach.users)

  uncovered = others.filter(other => closed_loops.any(leak => is_within(leak, other)))
  were_hidden = Set.of(uncovered)
  Outcome { closed, uncovered, opened: others.filter(other => not were_hidden.has(other)) }
}

// Returns all the new loops, the most telling first, since a warning names just one.
fn Outcome.warnings_for(self, leak: Loop) -> List<Loop> {
  claim every other in @uncovered + @opened { result.has(other) }

  own_forms = @uncovered.filter(other => is_within(leak, other))
  other_forms = @uncovered.filter(other => not is_within(leak, other))
  own_forms + @opened + other_forms
}
