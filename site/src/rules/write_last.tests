import ./clauses { Clause }
import ./generated { SmallProblem }
import ./model
import ./orders { proposed_order, steps_for, writes_in }
import ./random_orders { tightly_locked }
import ./remedies { find_remedies }
import ./report { Effort, Report }
import ./samples { dial, restart }
import ./settings { Value }
import ./shorthand { lock, versus, versus_value }

fn writes_with_mark(problem: Problem, marked: Size?) -> List<(Size, Value)> {
  writes_in(proposed_order(Problem { ..problem, marked }))
}

test "only the marked setting's final write moves" {
  expect writes_with_mark(restart(), none) == [(0, 0), (1, 1), (0, 1), (2, 75), (3, 100)]
  expect writes_with_mark(restart(), 0) == [(0, 0), (1, 1), (2, 75), (3, 100), (0, 1)]
}

test "nothing moves if the moved write would be rejected, or another that needs it" {
  // Commutation is locked once the drive has restarted, and Peak current needs Rated current.
  expect writes_with_mark(restart(), each(1, 2)) == writes_with_mark(restart(), none)
}

test "a write that can't go last goes to the latest place, even past one that rejects it" {
  // `a` can't change while `b` is ahead of `c`, or once `d` has.
  problem = Problem {
    settings: ["a", "b", "c", "d"].map(name => dial(name, 0, 1)),
    clauses: [lock(0, versus(1, :equal, 2)), lock(0, versus_value(3, :equal, 0))],
  }

  expect writes_with_mark(problem, 0) == [(1, 1), (2, 1), (0, 1), (3, 1)]
}

// `a` has to be 30 below `b` for `c` to change, and `b` comes down from 70 to 50 before that.
fn trailing() -> Problem {
  Problem {
    settings: [dial("a", 60, 60, may_detour: true), dial("b", 70, 50), dial("c", 0, 1)],
    clauses: [lock(2, versus(0, :at_most, 1, plus: -30))],
  }
}

test "a detour that the move leaves room for is made milder" {
  expect writes_with_mark(trailing(), none) == [(0, 20), (1, 50), (2, 1), (0, 60)]
  expect writes_with_mark(trailing(), 1) == [(0, 40), (2, 1), (0, 60), (1, 50)]
}

test "a write moves again if the milder detour lets it go later still" {
  // Once `d` has changed, `b` can change only while `a` is from 30 to 45.
  var problem = trailing()
  problem.settings.push(dial("d", 0, 1))
  for need in [versus_value(0, :at_least, 30), versus_value(0, :at_most, 45)] {
    problem.clauses.push(Clause { ..lock(1, need), conditions: [versus_value(3, :equal, 1)] })
  }

  problem.marked = 1
  steps = steps_for(problem, [(0, 20), (1, 50), (2, 1), (3, 1), (0, 60)])
  plain = Plan { steps }
  order = move_marked_write(problem, plain, 1000)
  expect writes_in(order.steps) == [(0, 40), (2, 1), (3, 1), (1, 50), (0, 60)]
  expect checked_effect(problem, plain, order, may_be_long: false) == :moved_again
}

test "if the trials run out after a move, a milder order may exist" {
  steps = steps_for(trailing(), [(1, 50), (0, 20), (2, 1), (0, 60)])
  order = move_marked_write(Problem { ..trailing(), marked: 1 }, Plan { steps }, 0)
  expect writes_in(order.steps) == [(0, 20), (2, 1), (0, 60), (1, 50)] and order.may_be_harsh
}

test "a move that leaves a detour needless drops no write, and says that it could be milder" {
  var problem = Problem { ..trailing(), marked: 1 }
  problem.settings[1].current = 100
  steps = steps_for(problem, [(1, 50), (0, 20), (2, 1), (0, 60)])
  order = move_marked_write(problem, Plan { steps }, 1000)
  expect writes_in(order.steps) == [(0, 20), (2, 1), (0, 60), (1, 50)] and order.may_be_harsh
}

type Effect =
  | nothing_to_move
  | rejected
  | moved_last
  | moved_late
  | moved_and_eased
  | moved_again
  | left_harsh

// There's a notice whenever the marked write isn't last, and it's about the order that's shown.
fn expect_notice(problem: Problem, steps: [Step]) {
  writes = writes_in(steps)
  is_early = model.marked_place(problem, writes) is some(place) and place < writes.size - 1
  obstacle = obstacle_to_last_place(problem, steps)
  expect (obstacle is not none) == is_early
  Obstacle { step, clauses } = obstacle else return
  last = model.with_marked_at(problem, writes, writes.size - 1)
  var accepted = 0
  while model.accepts_all(problem, last[..accepted + 1]) { accepted += 1 }
  before = problem.after(steps_for(problem, last[..accepted]))
  expect last[accepted] == (step.setting, step.value())
  expect clauses == model.rejecting(problem, before, step.setting, step.value())
}

// Compares the order with a mark to what the model makes of the one with none.
fn checked_effect(problem: Problem, plain: Plan, order: Plan, may_be_long: Bool) -> Effect {
  expect_notice(problem, order.steps)
  (before, after) = (writes_in(plain.steps), writes_in(order.steps))
  wanted = model.with_marked_late(problem, before)
  if wanted == before {
    expect order == plain
    return if obstacle_to_last_place(problem, plain.steps) is none {
      :nothing_to_move
    } else {
      :rejected
    }
  }

  place = model.marked_place(problem, after) else panic("the marked write is lost")
  least = model.marked_place(problem, wanted) else panic("the model lost the marked write")
  expect place >= least and model.with_marked_late(problem, after) == after
  expect after.map(write => write.0)
    == model.with_marked_at(problem, before, place).map(write => write.0)
  expect order.steps == steps_for(problem, after) and model.accepts_all(problem, after)
  expect problem.after(order.steps) == problem.desired()
  expect model.could_be_milder(problem, after) == order.may_be_harsh
  if order.may_be_harsh {
    expect may_be_long and (after == wanted or place > least)
    return :left_harsh
  }

  expect (after != wanted) == model.could_be_milder(problem, wanted)
  if place > least { return :moved_again }
  if after != wanted { return :moved_and_eased }
  if place == after.size - 1 { :moved_last } else { :moved_late }
}

test "any mark does to an answer what the model says, and nothing to the ways out" (
  small: SmallProblem,
  effort: Effort,
) {
  problem = small.built()
  plain = Report(problem, effort)
  for marked in 0..problem.settings.size {
    report = Report(Problem { ..problem, marked }, effort)
    if plain.answer is :found(before, was_long) {
      :found(after, may_be_long) = report.answer else panic("the mark lost the order")
      expect may_be_long == was_long
      _ = checked_effect(report.problem, before, after, may_be_long: may_be_long)
    } else {
      expect report.answer == plain.answer and plain.answer is not :invalid(_, _)
    }

    expect report.answered_at == plain.answered_at
    if plain.order() is none { expect find_remedies(report) == find_remedies(plain) }
  }
}

test "a mark does to a random order what the model says, and each of its effects is seen" {
  set_time_limit(120s)
  var seen = Map<Effect, Int>()
  for seed in 0..4000 {
    (problem, order) = tightly_locked(u64(seed))
    expect model.accepts_all(problem, writes_in(order))
    plain = make_mild(problem, order, 1_000_000)
    expect not plain.may_be_harsh
    for marked in 0..problem.settings.size {
      chosen = Problem { ..problem, marked }
      moved = move_marked_write(chosen, plain, 1_000_000)
      effect = checked_effect(chosen, plain, moved, may_be_long: true)
      seen.get_or_insert(effect, 0) += 1
    }
  }

  // A milder detour never helps to pass these locks, so moving again has a test of its own above.
  expect Effect.all.all(effect => effect == :moved_again or (seen.get(effect) else 0) >= 10)
}
