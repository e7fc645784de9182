// Tries each single change to a rounding rule that a leak uses.
import ./batches
import ./economy { Economy, Mistake, RuleId }
import ./market { Market, Offer }
import ./rounding { Batch, Mode, Rounding }
import ./search { Effects, Length, Loop, is_within }

// A change after which a leak's own actions can't gain at any batch size that's covered.
pub data Fix {
  rule: RuleId,
  replacement: Rounding,
  // The loops that it opens, and longer forms of this one that still leak.
  other_leaks: List<Loop>,
}

pub data Trials { count: Int = 0, fixes: List<Fix> = [] }

// Each differs from `current` in just one way.
fn alternatives(current: Rounding) -> List<Rounding> {
  var all = Mode.all.map(mode => Rounding { ..current, mode })
  all.push(Rounding { ..current, is_per_unit: not current.is_per_unit })
  all.push(Rounding { ..current, multiple: 1 })
  all.filter(each => each != current)
}

// Returns the trials for each of `leaks`, which are all that the search found in `shops`.
pub fn try_all(
  game: Economy,
  shops: Market,
  leaks: [Loop],
  max_length: Length,
  max_batch: Batch,
) -> List<Trials> {
  var trials = List.filled(leaks.size, Trials {})
  var changed = copy game, after = copy shops
  for rule, users in game.rule_users() {
    user_set = Set.of(users)
    affected = List
      .filled_by(leaks.size, at => at)
      .filter(at => leaks[at].any(action => user_set.has(action)))
    if affected.is_empty() { continue }

    for replacement in alternatives(game.rules[rule].rounding) {
      for at in affected { trials[at].count += 1 }
      changed.rules[rule].rounding = replacement

      // A change that makes an amount overflow is no fix.
      offers = users.map(action => Offer(changed, action, max_batch)) catch Mistake(_) { continue }
      for at, offer in take offers { after.set_offer(users[at], offer) }
      closed = affected.filter(at => not after.leaks(leaks[at]))
      if closed.is_empty() { continue }

      closed_loops = Set.of(closed.map(at => leaks[at]))
      effects = Effects {
        improved: users.filter(action => may_improve(shops.offers[action], after.offers[action])),
        closed: closed_loops.keys(),
        still_open: leaks.filter(leak => not closed_loops.has(leak)),
      }

      others = search.new_leaking_loops(after, effects, max_length)
      opened = others.filter(other => not closed_loops.any(leak => is_within(leak, other)))
      for at in closed {
        longer = others.filter(other => is_within(leaks[at], other))
        trials[at].fixes.push(Fix { rule, replacement, other_leaks: longer + opened })
      }
    }

    changed.rules[rule].rounding = game.rules[rule].rounding
    for action in users { after.set_offer(action, shops.offers[action]) }
  }

  trials
}

fn may_improve(before: Offer, after: Offer) -> Bool {
  not after.trades.all(deal => before.trades.any(had => batches.can_replace(had, deal)))
}
