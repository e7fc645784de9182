// Terms and lemmas for the proof that fixes and their warnings are true.
part of fixes

spec fn are_true(
  trials: [Trials],
  game: Economy,
  leaks: [Loop],
  max_length: Length,
  max_batch: Batch,
) -> Bool {
  trials.size == leaks.size
    and (every at, leak in leaks {
      every fix in trials[at].fixes {
        fix.closes(game, leak, max_batch) and fix.warns_of_all(game, leaks, max_length, max_batch)
      }
    })
}

proof fn other_offers_still_stand(
  game: Economy,
  rule: RuleId,
  replacement: Rounding,
  before: Market,
  after: Market,
  users: [ActionId],
  max_batch: Batch,
) {
  spec changed = with_rule(game, rule, replacement)

  require before.stands_for(game, max_batch), differs_only_in(after, before, users)
  require every id in 0..game.actions.size {
    users.has(id) or not meaning.action_uses(game.actions[id], rule)
  }

  require every action in users {
    action < after.offers.size and after.offers[action].stands_for(changed, action, max_batch)
  }

  claim after.stands_for(changed, max_batch)

  prove every deal: Trade {
    if meaning.is_as_written(changed, deal) and not users.has(deal.action) {
      meaning.is_as_written(game, deal)
    }
  } by {
    meaning.a_rule_changes_only_its_users(game, rule, replacement, deal)
  }
}
