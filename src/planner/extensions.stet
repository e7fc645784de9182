// Finds the best few changes to add to a draft, so that some of its faults stop.
part of planner

// What stays the same throughout one search.
data Goal {
  targets: [HazardId],        // the faults to stop
  tolerated: Set<HazardId>,   // the draft's other faults, which may stay
  decided: read Set<RuleId>,  // the rules to leave as the draft has them
}

// A plan that the search has reached.
data Branch {
  plan: Plan,
  changed: List<RuleId> = [],    // on the way here
  exhausted: List<RuleId> = [],  // every plan that changes one of these is in an earlier branch
}

fn Branch.may_change(self, rule: RuleId, goal: Goal) -> Bool {
  not (goal.decided.has(rule) or @changed.has(rule) or @exhausted.has(rule))
}

// Returns the best way to stop the targets and cause no other fault, with as few more changes as it
// takes. Returns none if there's none within the limit that leaves every change needed.
fn Planner.best_extension(
  edit self,
  draft: Draft,
  targets: [HazardId],
  decided: Set<RuleId>,
  limit: Size,
) -> Draft? {
  goal = Goal { targets, tolerated: draft.faults.difference(Set.of(targets)), decided }
  start = Branch { plan: copy draft.plan }
  var plans = List<Plan>()
  for count in 0..=limit {
    plans = @candidates(goal, start, count, plans)
    for next in plans.map(plan => @revised(draft, plan)).sorted_by(next => @rank(next)) {
      if @trimmed(next, draft.plan, decided) is some(found) { return found }
    }
  }

  none
}

// Returns the plans that meet the goal with up to `count` more changes. `shorter` are those with
// one fewer, which all had a change that only hides a leak.
//
// A plan's last change is there for one of two reasons. Either the goal isn't met without it, or it
// makes a change in one of the shorter plans needed.
fn Planner.candidates(
  edit self,
  goal: Goal,
  start: Branch,
  count: Size,
  shorter: [Plan],
) -> List<Plan> {
  @stopping(goal, start, goal.targets, count) + shorter.flat_map(plan => @justifying(goal, plan))
}

// Returns the ways to meet the goal with up to `limit` more changes. `doubts` has every hazard that
// may occur and isn't tolerated. One that occurs can only be stopped by changing one of its own
// rules, so those are all that have to be tried.
fn Planner.stopping(
  edit self,
  goal: Goal,
  branch: Branch,
  doubts: [HazardId],
  limit: Size,
) -> List<Plan> {
  at = doubts.find_where(id => @hazards.occurs(id, branch.plan)) else return [copy branch.plan]
  if limit == 0 or @needs_more_than(goal, branch, doubts[at..], limit) { return [] }

  @changing_one_of(copy @hazards.rules_for(doubts[at]), goal, branch, doubts[at..], limit)
}

// Returns the ways to add a change to a plan that already meets the goal. That change has to be
// needed too, so it stops a tolerated hazard, or one that isn't known yet.
fn Planner.justifying(edit self, goal: Goal, plan: Plan) -> List<Plan> {
  var rules = Set.of(goal.tolerated.keys().flat_map(id => @hazards.rules_for(id)))
  for hazard in @hazards.opened_by(plan) { rules.extend(@hazards.changeable_rules(hazard)) }

  unchanged = rules.keys().filter(rule => not plan.has(rule))
  @changing_one_of(unchanged, goal, Branch { plan }, [], 1)
}

// Makes each change to each of the rules in turn, and goes on by `stopping` from there.
fn Planner.changing_one_of(
  edit self,
  rules: [RuleId],
  goal: Goal,
  branch: Branch,
  doubts: [HazardId],
  limit: Size,
) -> List<Plan> {
  // Once the shared rules are exhausted, `needs_more_than` can count their hazards separately.
  choices = @most_shared_first(rules.filter(rule => branch.may_change(rule, goal)))

  var found = List<Plan>()
  for at, rule in choices {
    next_doubts = doubts + @hazards.by_rule[rule].filter(id => not goal.tolerated.has(id))
    var next = Branch {
      plan: branch.plan,
      changed: branch.changed + [rule],
      exhausted: branch.exhausted + choices[..at],
    }

    for replacement in alternatives(@written[rule]) {
      next.plan[rule] = replacement
      found.append(@stopping(goal, next, next_doubts, limit - 1))
    }
  }

  found
}

// Hazards that have no changeable rule in common need a change each.
fn Planner.needs_more_than(
  edit self,
  goal: Goal,
  branch: Branch,
  doubts: [HazardId],
  limit: Size,
) -> Bool {
  var count = 0, counted_rules = List<RuleId>()
  for id in doubts {
    overlaps =
      @hazards.rules_for(id).any(rule => counted_rules.has(rule) and branch.may_change(rule, goal))
    if overlaps or not @hazards.occurs(id, branch.plan) { continue }

    count += 1
    if count > limit { return true }
    counted_rules.extend(@hazards.rules_for(id))
  }

  false
}
