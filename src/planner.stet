// Chooses a plan by the hazards that are known, and takes it that nothing else can go wrong.
//
// That's only ever too hopeful: a plan that's passed over here really is at fault. So if the one
// that's chosen passes a full search, it's also the best of those that would.
import ./cause
import ./economy { Economy, RuleId }
import ./suggestions
import ./hazards { Hazard, HazardId, Hazards }
import ./market { Market }
import ./plan { Plan }
import ./rank { ChangeRank, Rank, preference }
import ./rounding { Batch, Rounding }
import ./search { Loop }
import ./survey { Survey }

// Every plan of up to this many changes is considered.
const most_changes_compared = 3

// Beyond that, leaks are closed one at a time, by up to this many changes each.
const most_changes_per_leak = 2

// A plan, and the hazards that occur under it.
data Draft { plan: Plan, faults: Set<HazardId> }

pub type Planner {
  written: List<Rounding>,
  hazards: Hazards,
  rounding_leaks: List<HazardId>,
  is_barred: List<Bool>,
}

pub fn Planner.new(before: Survey, rounding_leaks: [Loop], kept: [RuleId]) -> Planner {
  from before

  var known = Hazards(before, kept)
  for leak in rounding_leaks { known.add(:leak(leak)) }

  ids = List.filled_by(rounding_leaks.size, id => HazardId(id))
  written = before.game.rules.map(rule => rule.rounding)
  Planner {
    is_barred: List.filled(written.size, false),
    written,
    hazards: known,
    rounding_leaks: ids,
  }
}

pub fn Planner.avoid(edit self, hazard: Hazard) { @hazards.add(hazard) }

// Returns a plan under which no hazard occurs, other than rounding leaks that stay open.
pub fn Planner.propose(edit self) -> Plan {
  start = Draft { plan: Plan(), faults: Set.of(@rounding_leaks) }
  if @completed(start) is some(best) { return best.plan }

  @settled(@around_shared_rules(@settled(start))).plan
}

// Returns none if a few more changes can't stop every fault.
fn Planner.completed(edit self, draft: Draft) -> Draft? {
  @best_extension(draft, draft.faults.keys(), most_changes_compared)
}

// Taking leaks one at a time misses a change to a shared rule that only pays off along with others.
// So we force each such change in turn, rebuild the plan around it, and keep whichever is best.
fn Planner.around_shared_rules(edit self, take start: Draft) -> Draft {
  shared = List
    .filled_by(@written.size, rule => RuleId(rule))
    .filter(rule => @hazards.by_rule[rule].size > 1)
    .sorted_by(rule => -@hazards.by_rule[rule].size)

  var best = start
  for rule in shared {
    // Rules that are more widely shared have been decided by now, and are barred.
    nearby = @hazards.by_rule[rule].flat_map(id => @hazards.rules_for(id))
    base = @without_changes(best, nearby.filter(other => not @is_barred[other]))
    @is_barred[rule] = true
    for replacement in rounding.alternatives(@written[rule]) {
      var plan = copy base.plan
      plan[rule] = replacement
      rival = @catch_up(@revised(base, plan), best) else continue
      if @rank(rival) < @rank(best) {
        best = @trimmed(rival, best.plan, includes_barred: true) else continue
      }
    }
  }

  for rule in shared { @is_barred[rule] = false }
  best
}

// Stops each fault that the leader doesn't have. Returns none if one can't be.
fn Planner.catch_up(edit self, take start: Draft, leader: Draft) -> Draft? {
  var draft = start
  for fault in draft.faults.difference(leader.faults) { draft = try @without_fault(draft, fault) }
  draft
}

// Goes on until no more faults can be stopped.
fn Planner.settled(edit self, take start: Draft) -> Draft {
  var draft = start
  loop {
    before = copy draft
    for fault in before.faults {
      if @without_fault(draft, fault) is some(next) { draft = next }
    }

    if @completed(draft) is some(next) { return next }
    if draft == before { return draft }
  }
}

// Returns none if the fault can't be stopped in a few changes without causing another.
fn Planner.without_fault(edit self, draft: Draft, fault: HazardId) -> Draft? {
  if not draft.faults.has(fault) { return draft }
  @best_extension(draft, [fault], most_changes_per_leak)
}

// Drops the changes that are spare. Returns none if one that's left only hides a leak. Every change
// was needed in the `earlier` plan.
fn Planner.trimmed(
  edit self,
  draft: Draft,
  earlier: Plan,
  includes_barred: Bool = false,
) -> Draft? {
  // A change is still needed if none of its hazards has felt the difference.
  felt = Set.of(differences(earlier, draft.plan).flat_map(rule => @hazards.by_rule[rule]))
  in_doubt = draft.plan.keys()
    .filter(rule => not earlier.has(rule) or @hazards.by_rule[rule].any(id => felt.has(id)))
    .filter(rule => includes_barred or not @is_barred[rule])

  for rule in in_doubt {
    shorter = @without_changes(draft, [rule])
    if not draft.faults.has_all(shorter.faults) { continue }
    if @trimmed(shorter, earlier, includes_barred) is some(found) { return found }
    break
  }

  if in_doubt.all(rule => @hazards.is_needed(rule, draft.plan)) { draft } else { none }
}

fn Planner.without_changes(edit self, draft: Draft, rules: [RuleId]) -> Draft {
  var plan = copy draft.plan
  for rule in rules { _ = plan.swap_remove(rule) }
  @revised(draft, plan)
}

// Tests only the hazards whose rules differ between the two plans.
fn Planner.revised(edit self, draft: Draft, take plan: Plan) -> Draft {
  var faults = copy draft.faults
  for rule in differences(draft.plan, plan) {
    for id in copy @hazards.by_rule[rule] {
      if @hazards.occurs(id, plan) { faults.add(id) } else { _ = faults.swap_remove(id) }
    }
  }

  Draft { plan, faults }
}

fn differences(a: Plan, b: Plan) -> List<RuleId> {
  (a.keys() + b.keys()).filter(rule => a.get(rule) != b.get(rule))
}

fn Planner.rank(edit self, draft: Draft) -> Rank {
  affected = @hazards.affected_by(draft.plan)
  changes = draft.plan.map((rule, replacement) => {
    ChangeRank { rule, preference: preference(@written[rule], replacement) }
  })

  Rank {
    open_leaks: draft.faults.size,
    change_count: draft.plan.size,
    emptied_lines: @hazards.emptied_count(affected, draft.plan),
    affected_actions: affected.size,
    changes: changes.sorted(),
  }
}

// Returns the best way to stop `faults` and cause no others, with as few more changes as it takes.
// Returns none if there's none within the limit that leaves every change needed.
fn Planner.best_extension(edit self, draft: Draft, faults: [HazardId], limit: Size) -> Draft? {
  tolerated = draft.faults.difference(Set.of(faults))
  var passed_over = List<Plan>()
  for count in 0..=limit {
    var plans = @extensions(draft.plan, faults, tolerated, count)
    for plan in passed_over { plans.append(@with_one_more(plan, tolerated)) }

    for next in plans.map(plan => @revised(draft, plan)).sorted_by(next => @rank(next)) {
      if @trimmed(next, draft.plan) is some(found) { return found }
    }

    passed_over = plans
  }

  none
}

// A change that only hides a leak may be needed once there's another. That one has to be needed
// too, so it stops a tolerated hazard, or one that isn't known yet.
fn Planner.with_one_more(edit self, plan: Plan, tolerated: Set<HazardId>) -> List<Plan> {
  var rules = Set.of(tolerated.keys().flat_map(id => @hazards.rules_for(id)))
  for hazard in @hazards.opened_by(plan) { rules.extend(@hazards.changeable_rules(hazard)) }

  @extensions_by(rules.keys().filter(rule => not plan.has(rule)), plan, [], tolerated, 1)
}

// A hazard that occurs can only be stopped by changing one of its own rules, so those are all that
// have to be tried. `doubts` has every hazard that may occur and isn't tolerated.
fn Planner.extensions(
  edit self,
  plan: Plan,
  doubts: [HazardId],
  tolerated: Set<HazardId>,
  limit: Size,
) -> List<Plan> {
  at = doubts.find_where(id => @hazards.occurs(id, plan)) else return [copy plan]
  if limit == 0 or @needs_more_than(limit, plan, doubts[at..]) { return [] }

  @extensions_by(copy @hazards.rules_for(doubts[at]), plan, doubts[at..], tolerated, limit)
}

// Returns the extensions that change at least one of the `candidates`.
fn Planner.extensions_by(
  edit self,
  candidates: [RuleId],
  plan: Plan,
  doubts: [HazardId],
  tolerated: Set<HazardId>,
  limit: Size,
) -> List<Plan> {
  // Shared rules go first. Once they're barred, the hazards that they joined count separately.
  rules =
    candidates.filter(rule => not @is_barred[rule]).sorted_by(rule => -@hazards.by_rule[rule].size)

  var found = List<Plan>()
  for rule in rules {
    @is_barred[rule] = true
    next_doubts = doubts + @hazards.by_rule[rule].filter(id => not tolerated.has(id))
    var next = copy plan
    for replacement in rounding.alternatives(@written[rule]) {
      next[rule] = replacement
      found.append(@extensions(next, next_doubts, tolerated, limit - 1))
    }
  }

  for rule in rules { @is_barred[rule] = false }
  found
}

// Hazards that have no changeable rule in common need a change each.
fn Planner.needs_more_than(edit self, limit: Size, plan: Plan, doubts: [HazardId]) -> Bool {
  var count = 0, counted_rules = List<RuleId>()
  for id in doubts {
    overlaps = @hazards.rules_for(id).any(rule => not @is_barred[rule] and counted_rules.has(rule))
    if overlaps or not @hazards.occurs(id, plan) { continue }

    count += 1
    if count > limit { return true }
    counted_rules.extend(@hazards.rules_for(id))
  }

  false
}
