// Chooses a plan by the hazards that are known, and takes it that nothing else can go wrong.
//
// That's only ever too hopeful: a plan that's passed over here really is at fault. So if the one
// that's chosen passes a full search, it's also the best of those that would.
part planner/drafts, planner/extensions

import ./economy { RuleId }
import ./hazards { Hazard, HazardId, Hazards }
import ./plan { Plan }
import ./rank { ChangeRank, Rank, preference }
import ./rounding { Rounding, alternatives }
import ./search { Loop }
import ./survey { Survey }

// Every plan of up to this many changes is considered.
const most_changes_compared = 3

// Beyond that, leaks are closed one at a time, by up to this many changes each.
const most_changes_per_leak = 2

const none_decided = Set<RuleId>()

pub type Planner { written: List<Rounding>, hazards: Hazards, rounding_leaks: List<HazardId> }

pub fn Planner.new(before: Survey, rounding_leaks: [Loop], kept: [RuleId]) -> Planner {
  from before

  var known = Hazards(before, kept)
  for leak in rounding_leaks { known.add(:leak(leak)) }

  Planner {
    written: before.game.rules.map(rule => rule.rounding),
    hazards: known,
    rounding_leaks: List.filled_by(rounding_leaks.size, id => HazardId(id)),
  }
}

pub fn Planner.avoid(edit self, hazard: Hazard) { @hazards.add(hazard) }

// Returns a plan under which no hazard occurs, other than rounding leaks that stay open.
pub fn Planner.propose(edit self) -> Plan {
  start = Draft { plan: Plan(), faults: Set.of(@rounding_leaks) }
  if @completed(start) is some(best) { return best.plan }

  @settled(@around_shared_rules(@settled(start))).plan
}

// Returns none if a few more changes can't stop every fault.
fn Planner.completed(edit self, draft: Draft) -> Draft? {
  @best_extension(draft, draft.faults.keys(), none_decided, most_changes_compared)
}

// Goes on until no more faults can be stopped.
fn Planner.settled(edit self, take start: Draft) -> Draft {
  var draft = start
  loop {
    before = copy draft
    for fault in before.faults {
      if @without_fault(draft, fault, none_decided) is some(next) { draft = next }
    }

    if @completed(draft) is some(next) { return next }
    if draft == before { return draft }
  }
}

// Taking leaks one at a time misses a change to a shared rule that only pays off along with others.
// So we force each such change in turn, rebuild the plan around it, and keep whichever is best.
fn Planner.around_shared_rules(edit self, take start: Draft) -> Draft {
  shared = List
    .filled_by(@written.size, rule => RuleId(rule))
    .filter(rule => @hazards.by_rule[rule].size > 1)

  // A rule is decided from its own turn on, and rebuilding neither changes it nor drops its change.
  var best = start, decided = Set<RuleId>()
  for rule in @most_shared_first(shared) {
    nearby = @hazards.by_rule[rule].flat_map(id => @hazards.rules_for(id))
    base = @without_changes(best, nearby.filter(other => not decided.has(other)))
    decided.add(rule)
    for replacement in alternatives(@written[rule]) {
      var plan = copy base.plan
      plan[rule] = replacement
      rival = @catch_up(@revised(base, plan), best, decided) else continue

      // To take the lead it has to need all its changes, including those that were forced.
      if @rank(rival) < @rank(best) {
        best = @trimmed(rival, best.plan, none_decided) else continue
      }
    }
  }

  best
}

// Stops each fault that the leader doesn't have. Returns none if one can't be.
fn Planner.catch_up(edit self, take start: Draft, leader: Draft, decided: Set<RuleId>) -> Draft? {
  var draft = start
  for fault in draft.faults.difference(leader.faults) {
    draft = try @without_fault(draft, fault, decided)
  }

  draft
}

// Returns none if the fault can't be stopped in a few changes without causing another.
fn Planner.without_fault(edit self, draft: Draft, fault: HazardId, decided: Set<RuleId>) -> Draft? {
  if not draft.faults.has(fault) { return draft }
  @best_extension(draft, [fault], decided, most_changes_per_leak)
}

fn Planner.most_shared_first(self, rules: [RuleId]) -> List<RuleId> {
  rules.sorted_by(rule => -@hazards.by_rule[rule].size)
}
