// Chooses a plan by the hazards that are known, and takes it that nothing else can go wrong.
//
// That's only ever too hopeful: a plan that's passed over here really is at fault. So if the one
// that's chosen passes a full search, it's also the best of those that would.
import ./economy { Economy, RuleId }
import ./fixes { alternatives }
import ./hazards { HazardId, Hazards }
import ./plan { Plan }
import ./rounding { Batch, Mode, Rounding }
import ./search { Loop }
import ./cause
import ./trade { ActionId }

// Every plan of up to this many changes is considered.
const most_changes_compared = 3

pub type Planner {
  written: List<Rounding>,
  users: List<List<ActionId>>,
  pub hazards: Hazards,
  rounding_leaks: List<HazardId>,
  // A rule is barred while it's being changed, and once the plans that change it have been tried.
  is_barred: List<Bool>,
}

// `leaks` are all that `check` reports.
pub fn Planner.new(game: Economy, leaks: [Loop], max_batch: Batch) -> Planner {
  var known = Hazards(game, leaks, max_batch)
  for leak in leaks {
    if cause.of_leak(game, leak, max_batch) is :rounding { known.add(:leak(leak)) }
  }

  Planner {
    written: game.rules.map(rule => rule.rounding),
    users: game.rule_users(),
    rounding_leaks: List.filled_by(known.rules_of.size, id => HazardId(id)),
    hazards: known,
    is_barred: List.filled(game.rules.size, false),
  }
}

// Returns a plan under which no hazard occurs, other than rounding leaks that stay open.
pub fn Planner.propose(edit self) -> Plan {
  complete = @shortest_extensions(Plan(), @rounding_leaks, Set(), most_changes_compared)
  complete.min_by(plan => @rank(plan)) else Plan()
}

// Of two plans that close as many leaks, the one with the lower rank is better.
fn Planner.rank(self, plan: Plan) -> (Int, Int, List<(RuleId, Int)>) {
  affected = Set.of(plan.keys().flat_map(rule => @users[rule]))
  changes = plan.map((rule, replacement) => (rule, preference(@written[rule], replacement)))
  (plan.size, affected.size, changes.sorted())
}

fn preference(written: Rounding, replacement: Rounding) -> Int {
  if replacement.multiple != written.multiple { return 1 }
  if replacement.is_per_unit != written.is_per_unit { return 7 }
  match replacement.mode {
    :half_up => 2
    :half_down => 3
    :half_even => 4
    :floor => 5
    :ceil => 6
  }
}

// Returns each way to stop `faults` with as few more changes as it takes, if that's within the
// limit. Afterward only the `tolerated` hazards may occur. Beforehand only those and `faults` do.
fn Planner.shortest_extensions(
  edit self,
  plan: Plan,
  faults: [HazardId],
  tolerated: Set<HazardId>,
  limit: Size,
) -> List<Plan> {
  for count in 0..=limit {
    found = @extensions(plan, faults, tolerated, count)
    if not found.is_empty() { return found }
  }

  []
}

// A hazard that occurs can only be stopped by changing one of its own rules, so those are all that
// have to be tried. `doubts` has every hazard that may occur and isn't tolerated.
fn Planner.extensions(
  edit self,
  plan: Plan,
  doubts: [HazardId],
  tolerated: Set<HazardId>,
  limit: Size,
) -> List<Plan> {
  at = doubts.find_where(id => @hazards.occurs(id, plan)) else return [plan]
  if limit == 0 { return [] }

  var found = List<Plan>()
  rules = @hazards.rules_of[doubts[at]].filter(rule => not @is_barred[rule])
  for rule in rules {
    @is_barred[rule] = true
    next_doubts = doubts[at..] + @hazards.by_rule[rule].filter(id => not tolerated.has(id))
    var next = copy plan
    for replacement in alternatives(@written[rule]) {
      next[rule] = replacement
      found.append(@extensions(next, next_doubts, tolerated, limit - 1))
    }
  }

  for rule in rules { @is_barred[rule] = false }
  found
}
