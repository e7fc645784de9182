// Finds one plan for all of an economy's rounding leaks. The planner only proposes, and the search
// that `check` uses decides. Whatever that finds wrong is a hazard for the next proposal to avoid.
import ./economy { Economy, Mistake }
import ./hazards { Hazard }
import ./market { Market }
import ./plan { Plan, with_plan }
import ./planner { Planner }
import ./rounding { Batch }
import ./search { Length, Loop }

pub type Repair {
  pub readonly game: Economy,
  pub readonly max_length: Length,
  pub readonly max_batch: Batch,
  pub readonly plan: Plan,
  pub readonly leaks: List<Loop>,       // before the plan
  pub readonly still_open: List<Loop>,  // after it
}

pub fn Repair.new(
  game: Economy,
  max_length: Length,
  max_batch: Batch,
  kept_lines: [Int],
) -> Repair {
  for line_number in kept_lines {
    if not game.rules.any(rule => rule.line_number == line_number) {
      fail Mistake { line_number, message: "this line has no rounding rule to keep" }
    }
  }

  leaks = search.leaking_loops(Market(game, max_batch), max_length)
  var chooser = Planner(game, leaks, max_batch, kept_lines)
  loop {
    plan = chooser.propose()
    if plan.is_empty() {
      return Repair { game, max_length, max_batch, plan, leaks, still_open: leaks }
    }

    shops = Market(with_plan(game, plan), max_batch) catch Mistake(mistake) {
      action = game.actions.find_where(each => each.line_number == mistake.line_number)
        else panic("an overflow is reported on its action's line")
      chooser.hazards.add(:overflow(action))
      continue
    }

    still_open = search.leaking_loops(shops, max_length)
    opened = still_open.filter(leak => not leaks.has(leak))
    if opened.is_empty() {
      return Repair { game, max_length, max_batch, plan, leaks, still_open }
    }

    for leak in opened { chooser.hazards.add(:leak(leak)) }
  }
}
