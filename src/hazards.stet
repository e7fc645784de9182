// What a plan is known to have to close or avoid. Testing these few loops is far quicker than
// searching the economy again.
import ./aftermath { may_improve }
import ./economy { RuleId }
import ./plan { Plan }
import ./search { Loop, is_within }
import ./survey { Survey }
import ./trade { ActionId }
import ./verdicts { Verdicts }

pub type Hazard = leak(Loop) | overflow(ActionId)

// A position in the order in which they were added.
pub type HazardId = Size

data Entry {
  hazard: Hazard,
  rules: List<RuleId>,
  hidden_by: List<Loop>,  // `check` doesn't report a loop while a shorter one inside it leaks
}

// It never names a kept rule, so the planner has no way to choose one.
pub type Hazards {
  before: read Survey,
  kept: Set<RuleId>,
  verdicts: Verdicts,
  entries: List<Entry> = [],
  pub readonly by_rule: List<List<HazardId>>,
  users_by_rule: List<List<ActionId>>,
}

// None of the survey's loops is a hazard until it's added.
pub fn Hazards.new(before: Survey, kept: [RuleId]) -> Hazards {
  from before

  game = before.game
  Hazards {
    before,
    kept: Set.of(kept),
    verdicts: Verdicts(game, before.max_batch),
    by_rule: List.filled(game.rules.size, List<HazardId>()),
    users_by_rule: game.rule_users(),
  }
}

fn Hazard.actions(self) -> Loop {
  match self {
    :leak(actions) => actions
    :overflow(action) => [action]
  }
}

pub fn Hazards.add(edit self, hazard: Hazard) {
  actions = hazard.actions()
  hidden_by = loops_inside(@before.loops, actions) + loops_inside(@before.paying_marks, actions)
  rules = @changeable_rules(hazard)
  for rule in rules { @by_rule[rule].push(@entries.size) }
  @entries.push(Entry { hazard, rules, hidden_by })
}

// Only a change to one of these can cause the hazard or stop it.
pub fn Hazards.changeable_rules(self, hazard: Hazard) -> List<RuleId> {
  @verdicts.rules_used(hazard.actions()).filter(rule => not @kept.has(rule))
}

// Returns the changeable rules of a hazard that has been added.
pub fn Hazards.rules_for(self, id: HazardId) -> [RuleId] { @entries[id].rules }

fn loops_inside(loops: [Loop], actions: Loop) -> List<Loop> {
  loops.filter(inner => inner.size < actions.size and is_within(inner, actions))
}

// Returns the actions that use a changed rule.
pub fn Hazards.affected_by(self, plan: Plan) -> Set<ActionId> {
  Set.of(plan.keys().flat_map(rule => @users_by_rule[rule]))
}

// Returns how many of the actions' lines the plan empties, leaving out any action that overflows.
pub fn Hazards.emptied_count(edit self, actions: Set<ActionId>, plan: Plan) -> Int {
  actions.filter_map(action => @verdicts.emptied_count(action, plan)).sum()
}

// If a leak occurs, then with the plan applied `check` reports it, or else a new leak inside it.
pub fn Hazards.occurs(edit self, id: HazardId, plan: Plan) -> Bool {
  not is_ruled_out(edit @verdicts, @entries[id].hazard, plan)
    and not @entries[id].hidden_by.any(inner => @verdicts.leaks(inner, plan))
}

// A leak that's only hidden isn't ruled out.
fn is_ruled_out(edit verdicts: Verdicts, hazard: Hazard, plan: Plan) -> Bool {
  match hazard {
    :leak(actions) => not verdicts.leaks(actions, plan)
    :overflow(action) => not verdicts.overflows(action, plan)
  }
}

// Whether dropping the rule's change would leave a hazard that the whole plan rules out. If that
// wasn't a known one, it's added.
pub fn Hazards.is_needed(edit self, rule: RuleId, plan: Plan) -> Bool {
  var rest = copy plan
  _ = rest.swap_remove(rule)
  for id in copy @by_rule[rule] {
    if @occurs(id, rest) and is_ruled_out(edit @verdicts, @entries[id].hazard, plan) { return true }
  }

  if (copy @users_by_rule[rule]).all(action => @is_as_generous(action, plan, rest)) { return false }

  for hazard in @opened_by(rest) {
    if is_ruled_out(edit @verdicts, hazard, plan) {
      @add(hazard)
      return true
    }
  }

  false
}

fn Hazards.is_as_generous(edit self, action: ActionId, plan: Plan, other: Plan) -> Bool {
  ours = @verdicts.offer(action, plan) else return false
  theirs = @verdicts.offer(action, other) else return false
  not may_improve(ours, theirs)
}

// Searches for the plan's new leaks, known or not. If an action overflows, it returns just that.
pub fn Hazards.opened_by(edit self, plan: Plan) -> List<Hazard> {
  changed = @affected_by(plan).keys()
  var after = copy @before.shops
  for action in changed {
    offer = @verdicts.offer(action, plan) else return [:overflow(action)]
    after.set_offer(action, offer)
  }

  still_open = @before.loops.filter(leak => @verdicts.leaks(leak, plan))
  others = aftermath.newly_found(@before, after, changed, still_open)
  @before.new_leaks_among(others).map(leak => Hazard.leak(leak))
}
