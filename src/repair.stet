// The `fix` command, which finds one plan for all of an economy's rounding leaks.
import ./aftermath
import ./cause { Cause }
import ./economy { Economy, Overflow, RuleId }
import ./emptied { Line, emptied_lines, names_each }
import ./hazards { Hazard }
import ./listing { Listing }
import ./market { Market }
import ./plan { Plan, with_plan }
import ./planner { Planner }
import ./rounding { Batch, alternatives }
import ./search { Length, Loop }
import ./survey { Survey }
import ./trade { ActionId }

// The report prints nothing else, so the limits that it states are the ones in these claims.
pub type Repair {
  pub readonly game: Economy,
  pub readonly max_length: Length,
  pub readonly max_batch: Batch,
  pub readonly plan: Plan,
  pub readonly emptied: List<Line>,  // in file order
  pub readonly before: Listing,
  pub readonly after: Listing,
  pub readonly causes: Map<Loop, Cause>,  // of each leak in `before`
}
  claim @before.is_true_of(@game, @max_batch)
  claim @after.is_true_of(with_plan(@game, @plan), @max_batch)
  claim @after.is_complete(with_plan(@game, @plan), @max_length, @max_batch)
  // No leak is new.
  claim every leak in @after.leaks { @before.leaks.has(leak) }
  // It names every line that it empties.
  claim every action: ActionId {
    names_each(@emptied, action, @game, with_plan(@game, @plan), @max_batch)
  }

pub fn Repair.new(game: Economy, max_length: Length, max_batch: Batch, kept: [RuleId]) -> Repair {
  claim if succeeds {
    result.game == game and result.max_length == max_length and result.max_batch == max_batch
  }

  claim if succeeds {
    every rule in kept { not result.plan.has(rule) }
  }

  found = Survey(game, max_length, max_batch)
  before = Listing(game, found.loops)
  causes = Map.of(before.leaks, leak => (leak, cause.of_leak(game, leak, max_batch)))
  rounding_leaks = before.leaks.filter(leak => causes[leak] is :rounding)
  (plan, after) = find_plan(found, rounding_leaks, kept)
  emptied = emptied_lines(game, with_plan(game, plan), game.action_ids(), max_batch)
  Repair { game, max_length, max_batch, plan, emptied, before, after, causes }
}

// The planner only proposes, and the search that `check` uses decides. Whatever that finds wrong is
// a hazard for the next proposal to avoid. Returns the plan, and what `check` lists after it.
fn find_plan(before: Survey, rounding_leaks: [Loop], kept: [RuleId]) -> (Plan, Listing) {
  claim is_result_of(result.1, before, result.0)
  claim every rule in kept { not result.0.has(rule) }

  var chooser = Planner(before, rounding_leaks, kept)
  loop {
    plan = chooser.propose()
    if not is_allowed(plan, before.game, kept) { panic("the planner made a forbidden change") }

    match review(before, plan) {
      :passed(after) => return (plan, after)
      :failed(faults) => for hazard in faults { chooser.avoid(hazard) }
    }
  }
}

fn is_allowed(plan: Plan, game: Economy, kept: [RuleId]) -> Bool {
  plan.all((rule, replacement) => {
    alternatives(game.rules[rule].rounding).has(replacement) and not kept.has(rule)
  })
}

type Review = passed(Listing) | failed(List<Hazard>)

// A plan passes unless it makes an amount overflow, or leaves a new leak.
fn review(before: Survey, plan: Plan) -> Review {
  claim if result is :passed(after) { is_result_of(after, before, plan) }

  changed = with_plan(before.game, plan)
  shops = Market(changed, before.max_batch) catch Overflow(overflow) {
    return :failed([:overflow(overflow.action)])
  }

  still_open = before.loops.filter(actions => shops.leaks(actions))
  others = aftermath.newly_found(before, shops, changed.action_ids(), still_open)
  new_leaks = before.new_leaks_among(others)
  if not new_leaks.is_empty() { return :failed(new_leaks.map(leak => Hazard.leak(leak))) }

  :passed(Listing(changed, others + still_open))
}

// The listing is right for the economy with the plan applied, and has no new leak.
spec fn is_result_of(after: Listing, before: Survey, plan: Plan) -> Bool {
  after.is_true_of(with_plan(before.game, plan), before.max_batch)
    and after.is_complete(with_plan(before.game, plan), before.max_length, before.max_batch)
    and (every leak in after.leaks { before.loops.has(leak) })
}
