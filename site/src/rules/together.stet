// Eases the detours of some writes all at once, by putting them as a question for nearest.stet.
//
// Every value that a clause may be judged on gets a slot. The first slot is zero, then there's one
// for each write, and then one for each current value. At any step, a setting's holder is the slot
// that has its value.
import ./clauses { Clause, Comparison }
import ./controller { written }
import ./meaning { is_as_mild, is_mild, is_path }
import ./nearest { Band, Rule, approach }
import ./problem { Problem, Step }
import ./settings { Setting, Value, max_value }

const zero = 0

// No two values are further apart than this.
const widest = 2 * max_value

// Returns false if the trials ran out before it was settled that nothing could be milder.
pub fn ease_together(problem: Problem, edit steps: List<Step>, max_trials: Size) -> Bool {
  proved require is_path(problem, steps)
  claim is_path(problem, steps) and is_as_mild(problem, old steps, steps)
  claim if result { is_mild(problem, steps) }

  var slots = slots_of(problem, steps.map(step => step.value()))
  goals = slots_of(problem, steps.map(step => goal_of(problem, step)))

  // A trial write is judged by every clause, and by her limits.
  max_checks = max_trials * (problem.clauses.size + 1)
  is_settled = approach(rules_of(problem, steps), goals, edit slots, max_checks)
  steps = with_values(problem, steps, slots)
  is_settled
}

fn slots_of(problem: Problem, writes: [Value]) -> List<Value> { [0] + writes + problem.current() }

// A slot that's at its goal stays there, and a mode has no nearer or farther.
fn goal_of(problem: Problem, step: Step) -> Value {
  setting = problem.settings[step.setting]
  if setting.kind == :mode { step.value() } else { setting.desired }
}

// The same writes, with the values that their slots have.
fn with_values(problem: Problem, steps: [Step], slots: [Value]) -> List<Step> {
  var changed = List<Step>()
  for at, step in steps {
    values = written(problem.after(changed), step.setting, slots[1 + at])
    changed.push(Step { setting: step.setting, values })
  }

  changed
}

// What the slots have to obey for these writes to be allowed and accepted.
fn rules_of(problem: Problem, steps: [Step]) -> List<Rule> {
  var rules = Set<Rule>()
  var holders: List<Size> = List.filled_by(problem.settings.size, at => 1 + steps.size + at)
  for at, step in steps {
    before = copy holders
    holders[step.setting] = 1 + at
    for rule in write_rules(problem, step.setting, before, holders) { rules.add(rule) }
  }

  rules.keys()
}

// `before` and `after` are the holders on each side of the write.
fn write_rules(problem: Problem, setting: Size, before: [Size], after: [Size]) -> List<Rule> {
  var rules: List<Rule> = [limits_rule(problem.settings[setting], after[setting])]
  for clause in problem.clauses {
    if not clause.is_on { continue }
    if clause.locked is none { rules.push(Rule { bands: clause_bands(clause, after) }) }
    if clause.locked == setting {
      is_unchanged = Band { left: after[setting], right: before[setting], low: 0, high: 0 }
      rules.push(Rule { bands: clause_bands(clause, before) + [is_unchanged] })
    }
  }

  rules
}

// A mode's ticks are left out, since its writes keep their values.
fn limits_rule(setting: Setting, slot: Size) -> Rule {
  desired = Band { left: slot, right: zero, low: setting.desired, high: setting.desired }
  if not setting.may_detour { return Rule { bands: [desired] } }
  (low, high) = (setting.limits.lowest else setting.low, setting.limits.highest else setting.high)
  detour = Band { ..desired, low, high }
  Rule { bands: if low <= setting.desired <= high { [detour] } else { [desired, detour] } }
}

fn clause_bands(clause: Clause, holders: [Size]) -> List<Band> {
  clause.needs.flat_map(need => comparison_bands(need, holders))
    + clause.conditions.flat_map(condition => comparison_bands(condition.negated(), holders))
}

fn comparison_bands(comparison: Comparison, holders: [Size]) -> List<Band> {
  right = if comparison.other is some(other) { holders[other] } else { zero }
  whole = Band { left: holders[comparison.setting], right, low: -widest, high: widest }
  amount = comparison.amount
  match comparison.relation {
    :at_most => [Band { ..whole, high: amount }]
    :below => [Band { ..whole, high: amount - 1 }]
    :at_least => [Band { ..whole, low: amount }]
    :above => [Band { ..whole, low: amount + 1 }]
    :equal => [Band { ..whole, low: amount, high: amount }]
    :unequal => [Band { ..whole, high: amount - 1 }, Band { ..whole, low: amount + 1 }]
  }
}
