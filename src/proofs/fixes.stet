// Terms and lemmas for the proof that fixes and their warnings are true.
part of fixes

spec fn are_true(
  trials: [Trials],
  game: Economy,
  leaks: [Loop],
  max_length: Length,
  max_batch: Batch,
) -> Bool {
  trials.size == leaks.size
    and (every at, leak in leaks {
      every fix in trials[at].fixes {
        fix.closes(game, leak, max_batch) and fix.warns_of_all(game, leaks, max_length, max_batch)
      }
    })
}

spec fn differs_only_in(after: Market, before: Market, actions: [ActionId]) -> Bool {
  after.offers.size == before.offers.size
    and (every action in 0..after.offers.size {
      actions.has(action) or after.offers[action] == before.offers[action]
    })
}

proof fn other_offers_still_stand(
  game: Economy,
  rule: RuleId,
  replacement: Rounding,
  before: Market,
  after: Market,
  users: [ActionId],
  max_batch: Batch,
) {
  spec changed = with_rule(game, rule, replacement)

  require before.stands_for(game, max_batch), differs_only_in(after, before, users)
  require every id in 0..game.actions.size {
    users.has(id) or not meaning.action_uses(game.actions[id], rule)
  }

  require every action in users {
    action < after.offers.size and after.offers[action].stands_for(changed, action, max_batch)
  }

  claim after.stands_for(changed, max_batch)

  prove every deal: Trade {
    if meaning.is_as_written(changed, deal) and not users.has(deal.action) {
      meaning.is_as_written(game, deal)
    }
  } by {
    meaning.a_rule_changes_only_its_users(game, rule, replacement, deal)
  }
}

proof fn a_new_leak_needs_an_improvement(
  before: Market,
  after: Market,
  improved: [ActionId],
  leaks: [Loop],
  others: [Loop],
  max_length: Length,
) {
  require misses_none(leaks, before, max_length), before.offers.size == after.offers.size
  require every action in 0..after.offers.size {
    improved.has(action)
      or (every deal in after.offers[action].trades { covers(before.offers[action].trades, deal) })
  }

  require every run: Run {
    if is_wanted(after, run.steps, max_length)
        and (any action in improved { plays(run.steps, action) }) {
      any leak in leaks + others { plays_all(run.steps, leak) }
    }
  }

  claim misses_none(leaks + others, after, max_length)

  prove every actions: Loop {
    every run: Run {
      if actions.size <= max_length
          and is_smallest_leak(after, run.steps)
          and plays_only(run.steps, actions) {
        has_loop_within(leaks + others, actions)
      }
    }
  } by {
    if improved.all(action => not plays(run.steps, action)) {
      prove every step in run.steps {
        covers(before.offers[step.trade.action].trades, step.trade)
      } by {
        batches.covering_is_transitive(
          before.offers[step.trade.action].trades,
          after.offers[step.trade.action].trades,
          step.trade,
        )
      }
    }
  }

  prove every actions: Loop {
    every run: Run {
      if actions.size <= max_length and after.allows(run.steps, actions) and gains(run.steps) {
        has_loop_within(leaks + others, actions)
      }
    }
  } by {
    smallest_leak.has_a_smallest(after, run.steps, actions)
  }
}
