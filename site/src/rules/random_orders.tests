// Orders that are made at random, each with a problem that it solves. They reach cases that a
// search of a small problem seldom does.
import random
import ./clauses { Clause, Relation }
import ./generated { SmallProblem }
import ./model
import ./orders { writes_in }
import ./problem { Problem, Step }
import ./samples { dial }
import ./settings { Setting, Value }
import ./shorthand { lock, versus }

// A problem and its order, while they're being made.
type Walk { problem: Problem, steps: List<Step> = [] }

fn Walk.values(self) -> List<Value> { @problem.after(@steps) }

fn Walk.values_before(self, write: Size) -> List<Value> { @problem.after(@steps[..write]) }

fn Walk.write(edit self, setting: Size, value: Value) {
  @steps.push(Step { setting, values: model.with_value(@values(), setting, value) })
}

fn Walk.add_if_passed(edit self, clause: Clause) {
  @problem.clauses.push(clause)
  if not model.accepts_all(@problem, writes_in(@steps)) { _ = @problem.clauses.pop() }
}

// Wherever the writes end is taken as the desired values.
fn Walk.finished(self) -> (Problem, List<Step>) {
  var problem = copy @problem
  for at, value in @values() { problem.settings[at].desired = value }
  (problem, @steps)
}

// Detours at random through a generated problem, so that they're often far out.
pub fn wandering(small: SmallProblem) -> (Problem, List<Step>) {
  var rng = random.new(small.seed), walk = Walk { problem: small.crowded() }
  for _ in 0..30 {
    (at, before) = (rng.below(walk.problem.settings.size), walk.values())
    setting = walk.problem.settings[at]
    value: Value = rng.between(setting.low, setting.high)
    if not setting.may_detour or model.breaks_limits(setting, value) { continue }
    if value != before[at] and model.rejecting(walk.problem, before, at, value).is_empty() {
      walk.write(at, value)
    }
  }

  walk.finished()
}

// Detours that depend on each other. The clauses are between two settings, and the order passes
// each with nothing to spare at one of its steps.
pub fn tied(seed: u64) -> (Problem, List<Step>) {
  var rng = random.new(seed)
  settings = List.filled_by(3, at => {
    Setting { ..dial("S{at}", rng.below(9), 0, may_detour: true), high: 8 }
  })

  var walk = Walk { problem: Problem { settings } }
  for _ in 0..rng.between(10, 16) {
    at = rng.below(3)
    walk.write(at, (walk.values()[at] + rng.between(1, 8)) % 9)
  }

  for _ in 0..rng.between(20, 100) {
    done = rng.below(walk.steps.size)
    before = walk.values_before(done)
    needs = List.filled_by(rng.between(1, 2), _ => {
      left = rng.below(3)
      relation: Relation = if rng.chance(0.5) { :equal } else { Relation.all[rng.below(6)] }
      right = (left + rng.between(1, 2)) % 3
      slack = if relation == :above { -1 } else if relation is :below | :unequal { 1 } else { 0 }
      versus(left, relation, right, plus: before[left] - before[right] + slack)
    })

    locked: Size? = if rng.chance(0.8) { walk.steps[done].setting } else { none }
    walk.add_if_passed(Clause { locked, needs })
  }

  walk.finished()
}

// A detour each for S0 and S1, and locks that those detours only just pass. So moving a marked
// write often bears on a detour.
pub fn tightly_locked(seed: u64) -> (Problem, List<Step>) {
  var rng = random.new(seed)
  settings = List.filled_by(5, at => dial("S{at}", rng.between(40, 60), 0, may_detour: true))
  var walk = Walk { problem: Problem { settings } }
  var targets: List<Size> = [0, 0, 1, 1, 2, 3, 4]
  rng.shuffle(edit targets)
  for at in targets {
    walk.write(at, walk.values()[at] + rng.between(1, 20) * if rng.chance(0.5) { 1 } else { -1 })
  }

  for done, at in targets {
    (low, high, before) = (rng.below(2), 2 + rng.below(3), walk.values_before(done))
    walk.add_if_passed(lock(at, versus(low, :at_most, high, plus: before[low] - before[high])))
  }

  walk.finished()
}
