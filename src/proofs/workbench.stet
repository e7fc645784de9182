// Terms and lemmas for the proof that a workbench's market matches its economy.
part of workbench

spec fn is_offer_of(offer: Offer, game: Economy, action: ActionId, max_batch: Batch) -> Bool {
  offer.stands_for(game, action, max_batch)
    and (every deal in offer.trades {
      deal.action == action and meaning.is_offered(game, deal, max_batch)
    })
}

proof fn other_offers_still_stand(
  before: Survey,
  rule: RuleId,
  replacement: Rounding,
  after: Market,
  users: [ActionId],
) {
  spec game = before.game
  spec max_batch = before.max_batch
  spec changed = with_rule(game, rule, replacement)

  require differs_only_in(after, before.shops, users), has_all_users(users, game, rule)
  require every action in users {
    action < after.offers.size and is_offer_of(after.offers[action], changed, action, max_batch)
  }

  claim after.stands_for(changed, max_batch) and after.keeps_to(changed, max_batch)

  prove every deal: Trade {
    if deal.action < game.actions.size and not users.has(deal.action) {
      meaning.is_as_written(game, deal) == meaning.is_as_written(changed, deal)
    }
  } by {
    meaning.a_rule_changes_only_its_users(game, rule, replacement, deal)
  }
}
