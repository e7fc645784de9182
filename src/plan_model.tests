// A slow, plain version of the rules for `fix`, written from README.md. It tries every plan, and
// judges each by the model's own search.
import ./economy { Action, Economy, RuleId }
import ./model { Model }
import ./rounding { Rounding }
import ./search { Loop }

// The second number is a position in `ways`.
pub type Change = (RuleId, Int)

// In order of preference. Some leave the rule as it is.
pub fn ways(rule: Rounding) -> List<Rounding> {
  [
    Rounding { ..rule, multiple: 1 },
    Rounding { ..rule, mode: :half_up },
    Rounding { ..rule, mode: :half_down },
    Rounding { ..rule, mode: :half_even },
    Rounding { ..rule, mode: :floor },
    Rounding { ..rule, mode: :ceil },
    Rounding { ..rule, is_per_unit: not rule.is_per_unit },
  ]
}

pub type PlanModel {
  game: Economy,
  max_length: Int,
  max_batch: Int,
  pub leaks: List<Loop>,
  pub rounding_leaks: List<Loop>,
  pub allowed: List<Change>,
}

pub fn PlanModel.new(
  game: Economy,
  max_length: Int,
  max_batch: Int,
  kept: [Int] = [],
) -> PlanModel {
  var allowed = List<Change>()
  for id, rule in game.rules {
    if kept.has(rule.line_number) { continue }
    for way, replacement in ways(rule.rounding) {
      if replacement != rule.rounding { allowed.push((id, way)) }
    }
  }

  leaks = Model(game, max_batch).leaking_loops(max_length)
  unrounded = Model(game, max_batch, rounds: false)
  rounding_leaks = leaks.filter(leak => not unrounded.leaks(leak) and not game.intended.has(leak))
  PlanModel { game, max_length, max_batch, leaks, rounding_leaks, allowed }
}

fn PlanModel.changed(self, changes: [Change]) -> Economy {
  var changed = copy @game
  for (id, way) in changes {
    changed.rules[id].rounding = ways(@game.rules[id].rounding)[way]
  }

  changed
}

fn PlanModel.after(self, changes: [Change]) -> Model { Model(@changed(changes), @max_batch) }

pub fn PlanModel.emptied_count(self, changes: [Change]) -> Int {
  model.emptied_lines(@game, @changed(changes), @max_batch).size
}

pub fn PlanModel.leaks_after(self, changes: [Change]) -> List<Loop> {
  @after(changes).leaking_loops(@max_length)
}

fn PlanModel.is_new(self, leak: Loop) -> Bool {
  not @leaks.has(leak) and not (@game.intended.has(leak) and @after([]).leaks(leak))
}

// Whether the changes close all of `goals`, leave no new leak, and are each needed.
pub fn PlanModel.closes(self, changes: [Change], goals: [Loop]) -> Bool {
  after = @after(changes)
  not goals.any(leak => after.leaks(leak))
    and not after.leaking_loops(@max_length).any(leak => @is_new(leak))
    and changes.all(dropped => {
      @leaks_after(changes.filter(change => change != dropped))
        .any(leak => (@rounding_leaks.has(leak) or @is_new(leak)) and not after.leaks(leak))
    })
}

// Returns every plan of that many changes, each in file order.
pub fn PlanModel.plans(self, size: Int) -> List<List<Change>> {
  if size == 0 { return [[]] }
  @plans(size - 1).flat_map(start => {
    @allowed.filter(next => start.all(change => change.0 < next.0)).map(next => start + [next])
  })
}

// Returns none if `limit` changes can't close every rounding leak.
pub fn PlanModel.best(self, limit: Int) -> List<Change>? {
  for size in 0..=limit {
    ranked = @plans(size).sorted_by(changes => {
      (@game.actions.count(action => changes.any(change => uses(action, change.0))), changes[..])
    })

    var enough = List<List<Change>>()
    for changes in ranked {
      if not @closes(changes, @rounding_leaks) { continue }
      if @emptied_count(changes) == 0 { return changes }
      enough.push(changes)
    }

    if enough.min_by(changes => @emptied_count(changes)) is some(found) { return found }
  }

  none
}

fn uses(action: Action, rule: RuleId) -> Bool {
  action.formulas.flat_map(formula => formula.stages).any(stage => match stage {
    :round(used) => used == rule
    :adjust(adjustment) => adjustment.rounded == :part(rule) or adjustment.rounded == :total(rule)
  })
}

// Tests what's asked of every plan, however long.
pub fn PlanModel.expect_settled(self, changes: [Change]) {
  open = @leaks_after(changes)
  closed = @rounding_leaks.filter(leak => not open.has(leak))
  expect changes.all(change => @allowed.has(change)) and @closes(changes, closed)

  for leak in @rounding_leaks.filter(each => open.has(each)) {
    for more in @plans(1) + @plans(2) {
      if more.any(extra => changes.any(change => change.0 == extra.0)) { continue }

      // A change to a rule that the leak doesn't use can't close it.
      if not more.any(extra => leak.any(action => uses(@game.actions[action], extra.0))) {
        continue
      }

      expect not @closes(changes + more, [leak] + closed)
    }
  }
}
