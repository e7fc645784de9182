// An economy and its market, with one rule changed at a time. There can be thousands of changes to
// try, and most touch just one action, so this is copied once and then edited in place.
part proofs/workbench

import ./aftermath { differs_only_in }
import ./economy { Economy, RuleId }
import ./market { Market, Offer }
import ./meaning { has_all_users, with_rule }
import ./rounding { Batch, Rounding }
import ./survey { Survey }
import ./trade { ActionId, Trade }

pub type Workbench {
  pub readonly game: Economy,
  pub readonly shops: Market,
  edited_rule: RuleId? = none,
  edited_actions: List<ActionId> = [],
}

// Undoing its edits would give the survey's economy and offers.
pub spec fn Workbench.is_copy_of(self, before: Survey) -> Bool {
  differs_only_in(@shops, before.shops, @edited_actions)
    and if @edited_rule is some(rule) {
      rule < @game.rules.size and @game == with_rule(before.game, rule, @game.rules[rule].rounding)
    } else {
      @game == before.game
    }
}

pub fn Workbench.new(before: Survey) -> Workbench {
  claim result.is_copy_of(before)

  Workbench { game: before.game, shops: before.shops }
}

// Makes this change in place of the last one. If an amount overflows it fails, and the market means
// nothing until the next change.
pub fn Workbench.switch_to(
  edit self,
  before: Survey,
  rule: RuleId,
  replacement: Rounding,
  users: [ActionId],
) {
  proved require @is_copy_of(before), has_all_users(users, before.game, rule)
  claim @is_copy_of(before) and differs_only_in(@shops, before.shops, users)
  claim @game == with_rule(before.game, rule, replacement)
  claim if succeeds {
    @shops.stands_for(@game, before.max_batch) and @shops.keeps_to(@game, before.max_batch)
  }

  // Another change to the same rule overwrites all that the last one did.
  if @edited_rule != rule or @edited_actions != users { @undo(before) }

  @edited_rule = rule
  @edited_actions = users
  @game.rules[rule].rounding = replacement
  renew_offers(edit @shops, @game, users, before.max_batch)
  proof other_offers_still_stand(before, rule, replacement, @shops, users)
}

fn Workbench.undo(edit self, before: Survey) {
  proved require @is_copy_of(before)
  claim @game == before.game and @shops.offers == before.shops.offers

  if @edited_rule is some(rule) {
    @game.rules[rule].rounding = before.game.rules[rule].rounding
  }

  for at, action in @edited_actions {
    invariant differs_only_in(@shops, before.shops, @edited_actions[at..])

    @shops.set_offer(action, before.shops.offers[action])
  }
}

fn renew_offers(edit shops: Market, game: Economy, actions: [ActionId], max_batch: Batch) {
  claim differs_only_in(shops, old shops, actions)
  claim if succeeds {
    every action in actions {
      action < shops.offers.size and is_offer_of(shops.offers[action], game, action, max_batch)
    }
  }

  for action in actions { shops.set_offer(action, Offer(game, action, max_batch)) }
}
