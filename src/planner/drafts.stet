// Revises, trims and ranks the plans that the planner is working on.
part of planner

// A plan, and the hazards that occur under it.
data Draft { plan: Plan, faults: Set<HazardId> }

// Drops the changes that are spare. Returns none if one that's left only hides a leak. Every change
// was needed in the `earlier` plan, and those to `decided` rules aren't questioned.
fn Planner.trimmed(edit self, draft: Draft, earlier: Plan, decided: Set<RuleId>) -> Draft? {
  in_doubt = @changes_in_doubt(draft.plan, earlier).filter(rule => not decided.has(rule))

  // Only the first spare change is followed up, since there are too many orders in which to drop
  // them. If that fails, the draft may still stand as it is, because a change that's spare by the
  // known hazards can be needed for an unknown one, which `is_needed` searches for.
  if @without_first_spare(draft, in_doubt) is some(shorter)
      and @trimmed(shorter, earlier, decided) is some(found) {
    return found
  }

  if in_doubt.all(rule => @hazards.is_needed(rule, draft.plan)) { draft } else { none }
}

// An earlier change is still needed if none of its hazards has felt the difference.
fn Planner.changes_in_doubt(self, plan: Plan, earlier: Plan) -> List<RuleId> {
  felt = Set.of(differences(earlier, plan).flat_map(rule => @hazards.by_rule[rule]))
  plan.keys()
    .filter(rule => not earlier.has(rule) or @hazards.by_rule[rule].any(id => felt.has(id)))
}

// A change is spare if dropping it adds no fault. Returns none if no change to these rules is.
fn Planner.without_first_spare(edit self, draft: Draft, rules: [RuleId]) -> Draft? {
  for rule in rules {
    shorter = @without_changes(draft, [rule])
    if draft.faults.has_all(shorter.faults) { return shorter }
  }

  none
}

fn Planner.without_changes(edit self, draft: Draft, rules: [RuleId]) -> Draft {
  var plan = copy draft.plan
  for rule in rules { _ = plan.swap_remove(rule) }
  @revised(draft, plan)
}

// Tests only the hazards whose rules differ between the two plans.
fn Planner.revised(edit self, draft: Draft, take plan: Plan) -> Draft {
  var faults = copy draft.faults
  for rule in differences(draft.plan, plan) {
    for id in copy @hazards.by_rule[rule] {
      if @hazards.occurs(id, plan) { faults.add(id) } else { _ = faults.swap_remove(id) }
    }
  }

  Draft { plan, faults }
}

fn differences(a: Plan, b: Plan) -> List<RuleId> {
  (a.keys() + b.keys()).filter(rule => a.get(rule) != b.get(rule))
}

fn Planner.rank(edit self, draft: Draft) -> Rank {
  affected = @hazards.affected_by(draft.plan)
  changes = draft.plan.map((rule, replacement) => {
    ChangeRank { rule, preference: preference(@written[rule], replacement) }
  })

  Rank {
    open_leaks: draft.faults.size,
    change_count: draft.plan.size,
    emptied_lines: @hazards.emptied_count(affected, draft.plan),
    affected_actions: affected.size,
    changes: changes.sorted(),
  }
}
