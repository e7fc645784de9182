// What a plan is known to have to close or avoid. Testing these few loops is far quicker than
// searching the economy again.
import ./economy { Economy, RuleId }
import ./plan { Plan }
import ./rounding { Batch }
import ./search { Loop, is_within }
import ./trade { ActionId }
import ./verdicts { Verdicts }

pub type Hazard = leak(Loop) | overflow(ActionId)

// A position in the order in which they were added.
pub type HazardId = Size

// `check` doesn't report a loop while a shorter one inside it leaks.
data Entry { hazard: Hazard, hidden_by: List<Loop> = [] }

pub type Hazards {
  pub verdicts: Verdicts,
  // None of these is a new leak: those that `check` finds, and the marked ones that they hide.
  old_loops: List<Loop>,
  entries: List<Entry> = [],
  // No other rule has a bearing on a hazard.
  pub readonly rules_of: List<List<RuleId>> = [],
  pub readonly by_rule: List<List<HazardId>>,
}

// `old_leaks` are all that `check` finds, whatever their cause, and intended or not. None is a
// hazard until it's added.
pub fn Hazards.new(game: Economy, old_leaks: [Loop], max_batch: Batch) -> Hazards {
  could_gain = game.intended.filter(marked => old_leaks.any(leak => is_within(leak, marked)))
  Hazards {
    verdicts: Verdicts(game, max_batch),
    old_loops: old_leaks + could_gain.filter(marked => not old_leaks.has(marked)),
    by_rule: List.filled(game.rules.size, List<HazardId>()),
  }
}

pub fn Hazards.add(edit self, hazard: Hazard) {
  actions: Loop = match hazard {
    :leak(each) => copy each
    :overflow(action) => [action]
  }

  hidden_by = @old_loops.filter(inner => inner.size < actions.size and is_within(inner, actions))
  rules = @verdicts.rules_used(actions)
  for rule in rules { @by_rule[rule].push(@entries.size) }
  @rules_of.push(rules)
  @entries.push(Entry { hazard, hidden_by })
}

// If a leak occurs, then with the plan applied `check` reports it, or else a new leak inside it.
pub fn Hazards.occurs(edit self, id: HazardId, plan: Plan) -> Bool {
  match @entries[id].hazard {
    :leak(actions) => @verdicts.leaks(actions, plan)
      and not @entries[id].hidden_by.any(inner => @verdicts.leaks(inner, plan))
    :overflow(action) => @verdicts.overflows(action, plan)
  }
}
