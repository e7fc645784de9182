// Finds one plan for all of an economy's rounding leaks. The planner only proposes, and the search
// that `check` uses decides. Whatever that finds wrong is a hazard for the next proposal to avoid.
import ./economy { Economy, Mistake }
import ./fixes { may_improve }
import ./hazards { Hazard }
import ./market { Market }
import ./plan { Plan, with_plan }
import ./planner { Planner }
import ./rounding { Batch }
import ./search { Effects, Length, Loop }
import ./trade { ActionId }

pub type Repair {
  pub readonly game: Economy,
  pub readonly max_length: Length,
  pub readonly max_batch: Batch,
  pub readonly plan: Plan,
  pub readonly leaks: List<Loop>,       // before the plan
  pub readonly still_open: List<Loop>,  // after it
}

pub fn Repair.new(
  game: Economy,
  max_length: Length,
  max_batch: Batch,
  kept_lines: [Int],
) -> Repair {
  for line_number in kept_lines {
    if not game.rules.any(rule => rule.line_number == line_number) {
      fail Mistake { line_number, message: "this line has no rounding rule to keep" }
    }
  }

  before = Market(game, max_batch)
  leaks = search.leaking_loops(before, max_length)
  var chooser = Planner(game, leaks, max_batch, kept_lines)
  loop {
    plan = chooser.propose()
    after = Market(with_plan(game, plan), max_batch) catch Mistake(mistake) {
      action = game.actions.find_where(each => each.line_number == mistake.line_number)
        else panic("an overflow is reported on its action's line")
      chooser.hazards.add(:overflow(action))
      continue
    }

    (still_open, opened) = leaks_after(before, after, leaks, max_length)
    if opened.is_empty() {
      return Repair { game, max_length, max_batch, plan, leaks, still_open }
    }

    for leak in opened { chooser.hazards.add(:leak(leak)) }
  }
}

// Returns the old leaks that are still open, and the new ones. A whole search can take as long as
// `check` does, so for each proposal we search only where it could have made a difference.
fn leaks_after(
  before: Market,
  after: Market,
  leaks: [Loop],
  max_length: Length,
) -> (List<Loop>, List<Loop>) {
  still_open = leaks.filter(leak => after.leaks(leak))
  effects = Effects {
    improved: List
      .filled_by(after.offers.size, action => ActionId(action))
      .filter(action => may_improve(before.offers[action], after.offers[action])),
    closed: leaks.filter(leak => not still_open.has(leak)),
    still_open,
  }

  (still_open, search.new_leaking_loops(after, effects, max_length))
}
