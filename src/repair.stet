// Finds one plan for all of an economy's rounding leaks. The planner only proposes, and the search
// that `check` uses decides. Whatever that finds wrong is a hazard for the next proposal to avoid.
import ./aftermath
import ./economy { Economy, Mistake, Overflow }
import ./emptied { Line, emptied_lines, names_each }
import ./suggestions
import ./market { Market }
import ./meaning { can_leak }
import ./plan { Plan, with_plan }
import ./planner { Planner }
import ./rounding { Batch }
import ./search { Length, Loop, has_loop_within }
import ./survey { Survey }
import ./trade { ActionId }

// Its lists of leaks leave out the intended loops.
pub type Repair {
  pub readonly game: Economy,
  pub readonly max_length: Length,
  pub readonly max_batch: Batch,
  pub readonly plan: Plan,
  pub readonly emptied: List<Line>,         // in file order
  pub readonly leaks: List<Loop>,           // before the plan
  pub readonly still_open: List<Loop>,      // after it
  pub readonly intended_loops: List<Loop>,  // after it too
}
  // With the plan applied, no loop within the limits leaks, unless an open or an intended one is
  // inside it.
  claim every actions: Loop {
    if actions.size <= @max_length and can_leak(with_plan(@game, @plan), actions, @max_batch) {
      has_loop_within(@still_open, actions) or has_loop_within(@intended_loops, actions)
    }
  }
  claim every marked in @intended_loops {
    @game.intended.has(marked) and can_leak(with_plan(@game, @plan), marked, @max_batch)
  }
  // Each open one does leak, and none is new.
  claim every leak in @still_open { can_leak(with_plan(@game, @plan), leak, @max_batch) }
  claim every leak in @still_open { @leaks.has(leak) }
  claim every leak in @leaks { not @game.intended.has(leak) }
  // It names every line that it empties.
  claim every action: ActionId {
    names_each(@emptied, action, @game, with_plan(@game, @plan), @max_batch)
  }

pub fn Repair.new(
  game: Economy,
  max_length: Length,
  max_batch: Batch,
  kept_lines: [Int],
) -> Repair {
  claim if succeeds {
    result.game == game and result.max_length == max_length and result.max_batch == max_batch
  }

  claim if succeeds {
    every id, rule in game.rules {
      not (result.plan.has(id) and kept_lines.has(rule.line_number))
    }
  }

  for line_number in kept_lines {
    if not game.rules.any(rule => rule.line_number == line_number) {
      fail Mistake { line_number, message: "this line has no rounding rule to keep" }
    }
  }

  before = Survey(game, max_length, max_batch)
  leaks = before.loops
  all_actions = List.filled_by(game.actions.size, id => ActionId(id))
  var chooser = Planner(before, kept_lines)
  loop {
    plan = chooser.propose()
    if not is_allowed(plan, game, kept_lines) { panic("the planner made a forbidden change") }

    changed = with_plan(game, plan)
    after = Market(changed, max_batch) catch Overflow(overflow) {
      chooser.hazards.add(:overflow(overflow.action))
      continue
    }

    still_open = leaks.filter(leak => after.leaks(leak))
    opened = aftermath.newly_found(before, after, all_actions, still_open)
    prove every leak in still_open { can_leak(changed, leak, max_batch) }
    prove every actions: Loop {
      if actions.size <= max_length and can_leak(changed, actions, max_batch) {
        has_loop_within(opened + still_open, actions)
      }
    }

    new_leaks = opened.filter(leak => not pays_as_intended(game, leak, before.shops, after))
    if new_leaks.is_empty() {
      intended = (opened + still_open).filter(leak => game.intends(leak))
      return Repair {
        game,
        max_length,
        max_batch,
        plan,
        emptied: emptied_lines(game, changed, all_actions, max_batch),
        leaks: leaks.filter(leak => not game.intends(leak)),
        still_open: still_open.filter(leak => not game.intends(leak)),
        intended_loops: intended.sorted_by(leak => (leak.size, leak[..])),
      }
    }

    for leak in new_leaks { chooser.hazards.add(:leak(leak)) }
  }
}

// Such a loop is no new leak, even if a shorter one had kept `check` from listing it.
fn pays_as_intended(game: Economy, leak: Loop, before: Market, after: Market) -> Bool {
  game.intends(leak) and before.leaks(leak) and after.leaks(leak)
}

fn is_allowed(plan: Plan, game: Economy, kept_lines: [Int]) -> Bool {
  plan.all((id, replacement) => {
    rule = game.rules[id]
    rounding.alternatives(rule.rounding).has(replacement) and not kept_lines.has(rule.line_number)
  })
}
