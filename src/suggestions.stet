// Finds the single rounding changes that `check` suggests for each leak, by trying them all.
part proofs/suggestions

import ./aftermath { differs_only_in }
import ./economy { Economy, Mistake, RuleId }
import ./emptied { Line, emptied_lines, names_each }
import ./ledger { Run, Step, gains }
import ./market { Market, Offer }
import ./meaning { can_leak, is_inside, line_total, with_rule }
import ./rounding { Batch, Mode, Rounding }
import ./search { Length, Loop, has_loop_within, is_within, misses_none }
import ./trade { ActionId, Trade }

// A change after which a leak's own actions can't gain at any batch size that's covered.
pub data Suggestion {
  rule: RuleId,
  replacement: Rounding,
  // Every loop that the search finds with the change made, and not without it.
  other_leaks: List<Loop>,
  emptied: List<Line>,  // in file order
}

pub data Trials { count: Int = 0, suggestions: List<Suggestion> = [] }

// With the change made, no loop of these actions gains.
pub spec fn Suggestion.closes(self, game: Economy, actions: [ActionId], max_batch: Batch) -> Bool {
  not can_leak(with_rule(game, @rule, @replacement), actions, max_batch)
}

// With the change made, any loop that leaks has one inside it that the change warns of, or one of
// `leaks` that the change leaves open.
pub spec fn Suggestion.warns_of_all(
  self,
  game: Economy,
  leaks: [Loop],
  max_length: Length,
  max_batch: Batch,
) -> Bool {
  every actions: Loop {
    if actions.size <= max_length
        and can_leak(with_rule(game, @rule, @replacement), actions, max_batch) {
      has_loop_within(@other_leaks, actions)
        or (any leak in leaks {
          @leaves_open(game, leak, max_batch) and is_inside(leak, actions)
        })
    }
  }
}

// The loop doesn't use the changed rule, or it gains all the same.
spec fn Suggestion.leaves_open(self, game: Economy, leak: [ActionId], max_batch: Batch) -> Bool {
  (every id, action in game.actions { not (leak.has(id) and meaning.action_uses(action, @rule)) })
    or not @closes(game, leak, max_batch)
}

pub spec fn Suggestion.names_all_emptied(self, game: Economy, max_batch: Batch) -> Bool {
  every action: ActionId {
    names_each(@emptied, action, game, with_rule(game, @rule, @replacement), max_batch)
  }
}

// Returns the trials for each of `leaks`, which are all that the search found in `shops`.
pub fn try_all(
  game: Economy,
  shops: Market,
  leaks: [Loop],
  max_length: Length,
  max_batch: Batch,
) -> List<Trials> {
  proved require shops.stands_for(game, max_batch), shops.keeps_to(game, max_batch)
  proved require misses_none(leaks, shops, max_length)
  claim are_true(result, game, leaks, max_length, max_batch)

  var trials = List.filled(leaks.size, Trials {})
  var changed = copy game, after = copy shops
  for rule, users in game.rule_users() {
    invariant changed == game and after.offers == shops.offers
    invariant are_true(trials, game, leaks, max_length, max_batch)

    user_set = Set.of(users)
    affected = List
      .filled_by(leaks.size, at => at)
      .filter(at => leaks[at].any(action => user_set.has(action)))
    if affected.is_empty() { continue }

    for replacement in rounding.alternatives(game.rules[rule].rounding) {
      invariant changed.rules.size == game.rules.size
        and changed == with_rule(game, rule, changed.rules[rule].rounding)

      for at in affected { trials[at].count += 1 }

      changed.rules[rule].rounding = replacement
      prove changed == with_rule(game, rule, replacement)

      // A change that makes an amount overflow isn't suggested.
      renew_offers(edit after, changed, users, max_batch) catch Mistake(_) { continue }
      proof other_offers_still_stand(game, rule, replacement, shops, after, users, max_batch)
      lines = emptied_lines(game, changed, users, max_batch) catch Mistake(_) {
        panic("these lines were worked out for the offers")
      }

      for (at, other_leaks) in closed_by(shops, after, users, leaks, affected, max_length) {
        proof market.allows_every_leak(after, changed, max_batch)
        suggestion = Suggestion { rule, replacement, other_leaks, emptied: lines }
        proof warning_is_complete(suggestion, game, leaks, after, users, max_length, max_batch)
        proof only_users_are_emptied(suggestion, game, users, max_batch)
        trials[at].suggestions.push(suggestion)
      }
    }

    changed.rules[rule].rounding = game.rules[rule].rounding
    for at, action in users {
      invariant differs_only_in(after, shops, users[at..])

      after.set_offer(action, shops.offers[action])
    }
  }

  trials
}

fn renew_offers(edit shops: Market, game: Economy, actions: [ActionId], max_batch: Batch) {
  claim differs_only_in(shops, old shops, actions)
  claim if succeeds {
    every action in actions {
      action < shops.offers.size and is_offer_of(shops.offers[action], game, action, max_batch)
    }
  }

  for action in actions { shops.set_offer(action, Offer(game, action, max_batch)) }
}

// Returns the position of each affected leak that's closed in `after`, and what leaks in its place.
fn closed_by(
  before: Market,
  after: Market,
  users: [ActionId],
  leaks: [Loop],
  affected: [Int],
  max_length: Length,
) -> List<(Int, List<Loop>)> {
  proved require misses_none(leaks, before, max_length), differs_only_in(after, before, users)
  proved require every at, leak in leaks {
    affected.has(at) or (every action in leak { not users.has(action) })
  }

  claim every each in result { misses_no_new_leak(each.1, leaks, after, users, max_length) }
  claim every each in result {
    0 <= each.0 < leaks.size
      and (every run: Run {
        not (after.allows(run.steps, leaks[each.0]) and gains(run.steps))
      })
  }

  closed = affected.filter(at => not after.leaks(leaks[at]))
  if closed.is_empty() { return [] }

  closed_loops = Set.of(closed.map(at => leaks[at]))
  still_open = leaks.filter(leak => not closed_loops.has(leak))
  others = aftermath.newly_found(before, after, users, leaks, still_open, max_length)

  prove every leak in still_open { leaks.has(leak) and stays_open(leak, after, users) }
  prove misses_no_new_leak(others, leaks, after, users, max_length)

  // A warning names the first. That's a longer form of its own leak if there is one, and otherwise
  // a loop that couldn't gain before.
  opened_first = others.sorted_by(other => closed_loops.any(leak => is_within(leak, other)))
  closed.map(at => (at, opened_first.sorted_by(other => not is_within(leaks[at], other))))
}
