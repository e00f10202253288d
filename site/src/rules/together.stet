// The second pass of making writes mild. It eases their detours all at once, by putting them as a
// question for nearest.stet.
//
// Every value that a clause may be judged on gets a slot. At any step, a setting's holder is the
// slot that has its value.
import ./clauses { Clause, Comparison }
import ./controller { written }
import ./meaning {
  differs_only_at, is_allowed, is_at_desired, is_path, is_satisfied, is_step, is_true, values_after,
}
import ./meaning/dead_ends { can_be_extended }
import ./meaning/mildness { gets_as_far, is_as_mild, is_mild, is_same_write, severity }
import ./nearest { Band, Rule, approach, is_as_near, is_in_band, obeys, obeys_all }
import ./problem { Problem, Step }
import ./settings { Setting, Value, max_value }

// The first slot always has 0, for comparing with a fixed amount. Then there's one for the value of
// each write, and then one for the current value of each setting.
const zero_slot = 0

fn write_slot(write: Size) -> Int { 1 + write }
fn current_slot(steps: [Step], setting: Size) -> Int { 1 + steps.size + setting }

spec fn slot_count(problem: Problem, steps: [Step]) -> Int {
  1 + steps.size + problem.settings.size
}

// No two values are further apart than this.
const widest = 2 * max_value

// Whether each setting's holder has the value that it does in a configuration.
spec fn hold(holders: [Size], slots: [Value], values: [Value]) -> Bool {
  slots.get(zero_slot) == 0
    and holders.size == values.size
    and every at, holder in holders { slots.get(holder) == values[at] }
}

// Whether these are the slots of some writes.
spec fn are_slots_of(slots: [Value], problem: Problem, steps: [Step]) -> Bool {
  slots.size == slot_count(problem, steps)
    and slots[zero_slot] == 0
    and (every at, setting in problem.settings {
      slots[current_slot(steps, at)] == setting.current
    })
    and every at, step in steps {
      step.values.size == problem.settings.size
        and differs_only_at(step.setting, values_after(problem, steps, at), step.values)
        and slots[write_slot(at)] == step.values[step.setting]
    }
}

// Whether `other` writes the same settings in turn, and the same options of any modes.
spec fn are_alike(problem: Problem, steps: [Step], other: [Step]) -> Bool {
  other.size == steps.size and every at, step in steps {
    other[at].setting == step.setting
      and problem.settings.get(step.setting) is some(setting)
      and (setting.kind != :mode or is_same_write(step, other[at]))
  }
}

spec fn are_the_rules(rules: [Rule], problem: Problem, steps: [Step]) -> Bool {
  every other: List<Step> {
    every slots: List<Value> {
      if are_alike(problem, steps, other) and are_slots_of(slots, problem, other) {
        obeys_all(rules, slots) == is_path(problem, other)
      }
    }
  }
}

spec fn are_the_goals(goals: [Value], problem: Problem, steps: [Step]) -> Bool {
  goals.size == slot_count(problem, steps)
    and goals[zero_slot] == 0
    and (every at, setting in problem.settings {
      goals[current_slot(steps, at)] == setting.current
    })
    and every at, step in steps {
      problem.settings.get(step.setting) is some(setting)
        and if setting.kind == :mode {
          step.values.get(step.setting) == goals[write_slot(at)]
        } else {
          setting.desired == goals[write_slot(at)]
        }
    }
}

// Returns false if the trials ran out before it was settled that nothing could be milder.
pub fn ease_together(problem: Problem, edit steps: List<Step>, max_trials: Size) -> Bool {
  proved require is_path(problem, steps)
  claim gets_as_far(problem, old steps, steps) and is_as_mild(problem, old steps, steps)
  claim if result { is_mild(problem, steps) }
  claim can_be_extended(steps)

  var slots = slots_of(problem, steps.map(step => step.value()))
  goals = slots_of(problem, steps.map(step => goal_of(problem, step)))

  // A trial write is judged by every clause, and by her limits.
  max_checks = max_trials * (problem.clauses.size + 1)
  rules = rules_of(problem, steps)
  is_settled = approach(rules, goals, edit slots, max_checks)
  eased = with_values(problem, steps, slots)
  prove are_alike(problem, steps, eased)
  proof milder_keeps_desired(problem, steps, eased, steps.size)
  proof if is_settled { nearest_is_mild(problem, rules, goals, steps, eased, slots) }
  steps = eased
  is_settled
}

// Comparing two orders is comparing their slots.
proof fn nearer_is_milder(
  problem: Problem,
  goals: [Value],
  steps: [Step],
  slots: [Value],
  other: [Step],
  other_slots: [Value],
) {
  require are_the_goals(goals, problem, steps), other.size == steps.size
  require every at, step in steps { other[at].setting == step.setting }
  require are_slots_of(slots, problem, steps), are_slots_of(other_slots, problem, other)
  claim is_as_near(goals, slots, other_slots) == is_as_mild(problem, steps, other)
}

proof fn nearest_is_mild(
  problem: Problem,
  rules: [Rule],
  goals: [Value],
  steps: [Step],
  eased: [Step],
  slots: List<Value>,
) {
  require are_the_rules(rules, problem, steps), are_the_goals(goals, problem, steps)
  require are_alike(problem, steps, eased), are_slots_of(slots, problem, eased)
  require every other: List<Value> {
    if obeys_all(rules, other) and is_as_near(goals, slots, other) {
      is_as_near(goals, other, slots)
    }
  }

  claim is_mild(problem, eased)

  prove are_the_goals(goals, problem, eased)
  prove every other: List<Step> {
    if is_as_mild(problem, eased, other) and is_path(problem, other) {
      every at, step in eased { severity(problem, step) <= severity(problem, other[at]) }
    }
  } by {
    theirs: List<Value> = [0]
      + other.map(step => step.values.get(step.setting) else 0)
      + problem.settings.map(it => it.current)
    prove are_alike(problem, steps, other)
    nearer_is_milder(problem, goals, eased, slots, other, theirs)

    // So each of the two is as mild as the other.
    prove is_as_mild(problem, other, eased)
  }
}

// By induction on `count`, writes that are no harsher leave each desired value that `steps` do.
proof fn milder_keeps_desired(problem: Problem, steps: [Step], other: [Step], count: Int) {
  require is_path(problem, steps), is_path(problem, other), is_as_mild(problem, steps, other)
  require 0 <= count <= steps.size
  claim every at in 0..problem.settings.size {
    if is_at_desired(problem, values_after(problem, steps, count), at) {
      is_at_desired(problem, values_after(problem, other, count), at)
    }
  }

  if count > 0 { milder_keeps_desired(problem, steps, other, count - 1) }
}

fn slots_of(problem: Problem, writes: [Value]) -> List<Value> { [0] + writes + problem.current() }

// A slot that's at its goal stays there, and a mode has no nearer or farther.
fn goal_of(problem: Problem, step: Step) -> Value {
  setting = problem.settings[step.setting]
  if setting.kind == :mode { step.value() } else { setting.desired }
}

// The same writes, with the values that their slots have.
fn with_values(problem: Problem, steps: [Step], slots: [Value]) -> List<Step> {
  proved require is_path(problem, steps) and slots.size == slot_count(problem, steps)
  proved require slots[zero_slot] == 0
  proved require every at, setting in problem.settings {
    slots[current_slot(steps, at)] == setting.current
  }

  claim result.size == steps.size and are_slots_of(slots, problem, result)
  claim every at, step in steps { result[at].setting == step.setting }

  var changed = List<Step>()
  for at, step in steps {
    values = written(problem.after(changed), step.setting, slots[write_slot(at)])
    changed.push(Step { setting: step.setting, values })
  }

  changed
}

// What the slots have to obey for these writes to be allowed and accepted.
fn rules_of(problem: Problem, steps: [Step]) -> List<Rule> {
  proved require is_path(problem, steps)
  claim are_the_rules(result, problem, steps)

  var rules = List<Rule>()
  var holders: List<Size> = List.filled_by(problem.settings.size, at => current_slot(steps, at))
  for at, step in steps {
    invariant every other: List<Step> {
      every slots: List<Value> {
        if are_alike(problem, steps, other) and are_slots_of(slots, problem, other) {
          hold(holders, slots, values_after(problem, other, at))
        }
      }
    }

    invariant every other: List<Step> {
      every slots: List<Value> {
        if are_alike(problem, steps, other) and are_slots_of(slots, problem, other) {
          obeys_all(rules, slots) == every earlier in 0..at {
            is_step(problem, values_after(problem, other, earlier), other[earlier])
          }
        }
      }
    }

    before = copy holders
    holders[step.setting] = write_slot(at)
    rules += write_rules(problem, step.setting, before, holders)
  }

  // A clause gives the same rule for each write that it doesn't name.
  Set.of(rules).keys()
}

// `before` and `after` are the holders on each side of the write.
fn write_rules(problem: Problem, setting: Size, before: [Size], after: [Size]) -> List<Rule> {
  claim every slots: List<Value> {
    every values: List<Value> {
      every step: Step {
        if hold(before, slots, values)
            and hold(after, slots, step.values)
            and values.size == problem.settings.size
            and step.setting == setting
            and differs_only_at(setting, values, step.values)
            and (problem.settings[setting].kind != :mode
              or is_allowed(problem.settings[setting], step.values[setting])) {
          obeys_all(result, slots) == is_step(problem, values, step)
        }
      }
    }
  }

  unchanged = Band { left: after[setting], right: before[setting], low: 0, high: 0 }
  always = problem.clauses
    .filter(clause => clause.is_on and clause.locked is none)
    .map(clause => Rule { bands: clause_bands(clause, after) })
  locks = problem.clauses
    .filter(clause => clause.is_on and clause.locked == setting)
    .map(clause => Rule { bands: clause_bands(clause, before) + [unchanged] })

  [limits_rule(problem.settings[setting], after[setting])] + always + locks
}

// A mode's ticks are left out, since its writes keep their values.
fn limits_rule(setting: Setting, slot: Size) -> Rule {
  claim every slots: List<Value> {
    if slots.get(zero_slot) == 0
        and slots.get(slot) is some(value)
        and (setting.kind != :mode or is_allowed(setting, value)) {
      obeys(result, slots) == is_allowed(setting, value)
    }
  }

  desired = Band { left: slot, right: zero_slot, low: setting.desired, high: setting.desired }
  if not setting.may_detour { return Rule { bands: [desired] } }
  (low, high) = (setting.limits.lowest else setting.low, setting.limits.highest else setting.high)
  detour = Band { ..desired, low, high }
  Rule { bands: if low <= setting.desired <= high { [detour] } else { [desired, detour] } }
}

fn clause_bands(clause: Clause, holders: [Size]) -> List<Band> {
  claim every slots: List<Value> {
    every values: List<Value> {
      if hold(holders, slots, values) {
        (any band in result { is_in_band(band, slots) }) == is_satisfied(clause, values)
      }
    }
  }

  clause.needs.flat_map(need => comparison_bands(need, holders))
    + clause.conditions.flat_map(condition => comparison_bands(condition.negated(), holders))
}

fn comparison_bands(comparison: Comparison, holders: [Size]) -> List<Band> {
  claim every slots: List<Value> {
    every values: List<Value> {
      if hold(holders, slots, values) {
        (any band in result { is_in_band(band, slots) }) == is_true(comparison, values)
      }
    }
  }

  right = if comparison.other is some(other) { holders[other] } else { zero_slot }
  whole = Band { left: holders[comparison.setting], right, low: -widest, high: widest }
  amount = comparison.amount
  match comparison.relation {
    :at_most => [Band { ..whole, high: amount }]
    :below => [Band { ..whole, high: amount - 1 }]
    :at_least => [Band { ..whole, low: amount }]
    :above => [Band { ..whole, low: amount + 1 }]
    :equal => [Band { ..whole, low: amount, high: amount }]
    :unequal => [Band { ..whole, high: amount - 1 }, Band { ..whole, low: amount + 1 }]
  }
}
