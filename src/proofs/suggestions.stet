// Terms and lemmas for the proof that suggestions and their warnings are true.
part of suggestions

spec fn are_true(
  trials: [Trials],
  game: Economy,
  leaks: [Loop],
  max_length: Length,
  max_batch: Batch,
) -> Bool {
  trials.size == leaks.size
    and (every at, leak in leaks {
      every suggestion in trials[at].suggestions {
        suggestion.closes(game, leak, max_batch)
          and suggestion.warns_of_all(game, leaks, max_length, max_batch)
          and suggestion.names_all_emptied(game, max_batch)
      }
    })
}

spec fn is_offer_of(offer: Offer, game: Economy, action: ActionId, max_batch: Batch) -> Bool {
  offer.stands_for(game, action, max_batch)
    and (every deal in offer.trades {
      deal.action == action and meaning.is_offered(game, deal, max_batch)
    })
}

// The loop uses none of the changed actions, or it leaks in the economy that the market is from.
spec fn stays_open(leak: Loop, after: Market, changed: [ActionId]) -> Bool {
  (every action in leak { not changed.has(action) })
    or (every game: Economy {
      every max_batch: Batch {
        if after.keeps_to(game, max_batch) { can_leak(game, leak, max_batch) }
      }
    })
}

spec fn misses_no_new_leak(
  others: [Loop],
  leaks: [Loop],
  after: Market,
  changed: [ActionId],
  max_length: Length,
) -> Bool {
  every actions: Loop {
    every run: Run {
      if actions.size <= max_length and after.allows(run.steps, actions) and gains(run.steps) {
        has_loop_within(others, actions)
          or (any leak in leaks {
            stays_open(leak, after, changed) and is_inside(leak, actions)
          })
      }
    }
  }
}

proof fn warning_is_complete(
  suggestion: Suggestion,
  game: Economy,
  leaks: [Loop],
  after: Market,
  users: [ActionId],
  max_length: Length,
  max_batch: Batch,
) {
  spec changed = with_rule(game, suggestion.rule, suggestion.replacement)

  require after.stands_for(changed, max_batch), after.keeps_to(changed, max_batch)
  require every id in 0..game.actions.size {
    users.has(id) or not meaning.action_uses(game.actions[id], suggestion.rule)
  }

  require misses_no_new_leak(suggestion.other_leaks, leaks, after, users, max_length)

  claim suggestion.warns_of_all(game, leaks, max_length, max_batch)
}

proof fn other_offers_still_stand(
  game: Economy,
  rule: RuleId,
  replacement: Rounding,
  before: Market,
  after: Market,
  users: [ActionId],
  max_batch: Batch,
) {
  spec changed = with_rule(game, rule, replacement)

  require before.stands_for(game, max_batch), before.keeps_to(game, max_batch)
  require differs_only_in(after, before, users)
  require every id in 0..game.actions.size {
    users.has(id) or not meaning.action_uses(game.actions[id], rule)
  }

  require every action in users {
    action < after.offers.size and is_offer_of(after.offers[action], changed, action, max_batch)
  }

  claim after.stands_for(changed, max_batch) and after.keeps_to(changed, max_batch)

  prove every deal: Trade {
    if deal.action < game.actions.size and not users.has(deal.action) {
      meaning.is_as_written(game, deal) == meaning.is_as_written(changed, deal)
    }
  } by {
    meaning.a_rule_changes_only_its_users(game, rule, replacement, deal)
  }
}

proof fn only_users_are_emptied(
  suggestion: Suggestion,
  game: Economy,
  users: [ActionId],
  max_batch: Batch,
) {
  spec changed = with_rule(game, suggestion.rule, suggestion.replacement)

  require every id in 0..game.actions.size {
    users.has(id) or not meaning.action_uses(game.actions[id], suggestion.rule)
  }

  require every id in users { names_each(suggestion.emptied, id, game, changed, max_batch) }

  claim suggestion.names_all_emptied(game, max_batch)

  prove every id, action in game.actions {
    every formula in action.formulas {
      every batch: Batch {
        if not users.has(id) {
          line_total(formula, batch, game.rules) == line_total(formula, batch, changed.rules)
        }
      }
    }
  } by {
    meaning.other_lines_are_unchanged(game, suggestion.rule, suggestion.replacement, formula, batch)
  }
}
