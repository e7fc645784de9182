// Terms and lemmas for the proof that suggestions and their warnings are true.
part of suggestions

spec fn are_true(trials: [Trials], before: Survey) -> Bool {
  trials.size == before.loops.size
    and (every at, leak in before.loops {
      every suggestion in trials[at].suggestions { suggestion.is_true(before, leak) }
    })
}

// `affected` has the position of each loop that uses one of the actions.
spec fn has_all_affected(affected: [Int], loops: [Loop], actions: [ActionId]) -> Bool {
  every at, leak in loops {
    affected.has(at) or (every action in leak { not actions.has(action) })
  }
}

// The loop uses none of the changed actions, or it leaks in the economy that the market is from.
spec fn stays_open(leak: Loop, after: Market, changed: [ActionId]) -> Bool {
  (every action in leak { not changed.has(action) }) or after.is_real_leak(leak)
}

spec fn misses_no_new_leak(
  others: [Loop],
  before: Survey,
  after: Market,
  changed: [ActionId],
) -> Bool {
  every actions: Loop {
    every run: Run {
      if actions.size <= before.max_length
          and after.allows(run.steps, actions)
          and gains(run.steps) {
        has_loop_within(others, actions)
          or (any leak in before.loops {
            stays_open(leak, after, changed) and is_inside(leak, actions)
          })
      }
    }
  }
}

proof fn warning_is_complete(
  suggestion: Suggestion,
  before: Survey,
  after: Market,
  users: [ActionId],
) {
  spec changed = with_rule(before.game, suggestion.rule, suggestion.replacement)

  require after.stands_for(changed, before.max_batch), after.keeps_to(changed, before.max_batch)
  require has_all_users(users, before.game, suggestion.rule)
  require misses_no_new_leak(suggestion.other_leaks, before, after, users)

  claim suggestion.warns_of_all(before.game, before.loops, before.max_length, before.max_batch)
}

proof fn only_users_are_emptied(
  suggestion: Suggestion,
  game: Economy,
  users: [ActionId],
  max_batch: Batch,
) {
  spec changed = with_rule(game, suggestion.rule, suggestion.replacement)

  require has_all_users(users, game, suggestion.rule)

  require every id in users { names_each(suggestion.emptied, id, game, changed, max_batch) }

  claim suggestion.names_all_emptied(game, max_batch)

  prove every id, action in game.actions {
    every formula in action.formulas {
      every batch: Batch {
        if not users.has(id) {
          line_total(formula, batch, game.rules) == line_total(formula, batch, changed.rules)
        }
      }
    }
  } by {
    meaning.other_lines_are_unchanged(game, suggestion.rule, suggestion.replacement, formula, batch)
  }
}
