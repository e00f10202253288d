// Moves the marked setting's final write as late in an order as the controller accepts.
import ./controller { accepts, objections_to, written }
import ./meaning {
  differs_only_at, end_of, is_accepted, is_allowed, is_path, is_step, is_workable, values_after,
}
import ./meaning/marks {
  can_move, is_latest_move, is_eased_move, is_marked_late, is_marked_write, is_moved,
}
import ./meaning/mildness { is_mild, is_same_write }
import ./mild { Plan, make_mild }
import ./problem { Problem, Step }
import ./settings { Value }

// A write that would be rejected if the marked one were last, and the clauses that reject it.
pub data Obstacle { step: Step, clauses: List<Size> }

// The mark is only a preference, so a write that can go no later is left where it is.
pub fn move_marked_write(problem: Problem, plain: Plan, max_trials: Size) -> Plan {
  proved require is_workable(problem, plain.steps)
  claim result.steps.size == plain.steps.size
  claim is_workable(problem, result.steps) and is_latest_move(problem, plain.steps, result.steps)
  claim result == plain or result.may_be_harsh or is_mild(problem, result.steps)
  claim if every step in plain.steps { problem.marked != step.setting } { result == plain }

  var at = write_to_move(problem, plain.steps) else return plain
  var order = copy plain

  // A detour may only have been so far out because of where the write was, and once it's milder the
  // write may be able to go later still.
  spec first = at
  loop {
    invariant is_workable(problem, order.steps) and is_marked_write(problem, order.steps, at)
    invariant is_eased_move(problem, first, at, plain.steps, order.steps)
    invariant if at == first {
      order == plain
    } else {
      not is_marked_late(problem, plain.steps)
        and (order.may_be_harsh or is_mild(problem, order.steps))
        and every later in at + 1..plain.steps.size {
          not can_move(problem, plain.steps, first, later)
        }
    }

    place = latest_place(problem, order.steps, at)
    if place == at { return order }
    moved = moved_to(problem, order.steps, at, place)
    order = make_mild(problem, moved, max_trials)

    // That can drop a write if the order isn't a shortest one, but Ways out promises a count that
    // takes no notice of the mark.
    if order.steps.size < moved.size { order = Plan { steps: moved, may_be_harsh: true } }
    at = place
  }
}

// Why the marked setting's final write isn't at the end of an order.
pub fn obstacle_to_last_place(problem: Problem, steps: [Step]) -> Obstacle? {
  proved require is_workable(problem, steps)

  // She's told whenever the mark goes unmet, and only then.
  claim (result is not none) == any final in 0..steps.size {
    is_marked_write(problem, steps, final) and not can_move(problem, steps, final, steps.size - 1)
  }

  at = try write_to_move(problem, steps)
  first_obstacle(problem, moved_to(problem, steps, at, steps.size - 1))
}

// The position of the marked setting's final write, unless that's already at the end.
fn write_to_move(problem: Problem, steps: [Step]) -> Size? {
  at = try steps.find_last_where(step => problem.marked == step.setting)
  if at == steps.size - 1 { none } else { at }
}

// Whether each step is one write that she allows, whatever the controller makes of it.
spec fn are_writes(problem: Problem, steps: [Step]) -> Bool {
  every at, step in steps {
    step.values.size == problem.settings.size
      and differs_only_at(step.setting, values_after(problem, steps, at), step.values)
      and is_allowed(problem.settings[step.setting], step.values[step.setting])
  }
}

// The configuration after the step at `later`, if the write at `at` is still to be made.
fn held_back(problem: Problem, steps: [Step], at: Size, later: Size) -> List<Value> {
  setting = steps[at].setting
  written(steps[later].values, setting, problem.after(steps[..at])[setting])
}

// The latest place for the write at `at` at which the controller accepts the whole order.
fn latest_place(problem: Problem, steps: [Step], at: Size) -> Size {
  proved require is_workable(problem, steps) and is_marked_write(problem, steps, at)
  claim at <= result < steps.size and can_move(problem, steps, at, result)
  claim every later in result + 1..steps.size { not can_move(problem, steps, at, later) }

  // It can't go past a write that needs it, but it can go past a place that rejects it.
  var latest = at
  proof moving_is_passing(problem, steps, at)
  for place in at + 1..steps.size {
    invariant at <= latest < place and can_land(problem, steps, at, latest)
    invariant every passed in at + 1..place { can_pass(problem, steps, at, passed) }
    invariant every later in latest + 1..place { not can_land(problem, steps, at, later) }

    (before, after) =
      (held_back(problem, steps, at, place - 1), held_back(problem, steps, at, place))
    if not accepts(problem, steps[place].setting, before, after) { break }
    if accepts(problem, steps[at].setting, after, steps[place].values) { latest = place }
  }

  latest
}

// What `held_back` works out.
spec fn values_before_move(problem: Problem, steps: [Step], at: Int, later: Int) -> [Value] {
  require is_path(problem, steps), 0 <= at <= later < steps.size

  setting = steps[at].setting
  steps[later].values.with_item_at(setting, values_after(problem, steps, at)[setting])
}

// Whether the write at `later` is accepted without the one at `at`.
spec fn can_pass(problem: Problem, steps: [Step], at: Int, later: Int) -> Bool {
  require is_path(problem, steps), 0 <= at < later < steps.size

  is_accepted(
    problem,
    steps[later].setting,
    values_before_move(problem, steps, at, later - 1),
    values_before_move(problem, steps, at, later),
  )
}

// Whether the write at `at` is accepted just after the one at `later`.
spec fn can_land(problem: Problem, steps: [Step], at: Int, later: Int) -> Bool {
  require is_path(problem, steps), 0 <= at <= later < steps.size

  is_accepted(
    problem,
    steps[at].setting,
    values_before_move(problem, steps, at, later),
    steps[later].values,
  )
}

// A move changes nothing for the writes before it or after it.
proof fn moving_is_passing(problem: Problem, steps: [Step], at: Size) {
  require is_workable(problem, steps), is_marked_write(problem, steps, at)
  claim every place in at..steps.size {
    can_move(problem, steps, at, place)
      == (can_land(problem, steps, at, place)
        and every passed in at + 1..=place { can_pass(problem, steps, at, passed) })
  } by {
    moved = moved_to(problem, steps, at, place)
    prove can_move(problem, steps, at, place) == is_path(problem, moved)
    prove every count in at..=place {
      values_after(problem, moved, count) == values_before_move(problem, steps, at, count)
    }

    prove is_step(problem, values_after(problem, moved, place), moved[place])
      == can_land(problem, steps, at, place)
    prove every passed in at + 1..=place {
      is_step(problem, values_after(problem, moved, passed - 1), moved[passed - 1])
        == can_pass(problem, steps, at, passed)
    }

    prove every index in at..place {
      is_step(problem, values_after(problem, moved, index), moved[index])
        == can_pass(problem, steps, at, index + 1)
    }
  }
}

fn moved_to(problem: Problem, steps: [Step], at: Size, place: Size) -> List<Step> {
  proved require is_workable(problem, steps) and is_marked_write(problem, steps, at)
  proved require at <= place < steps.size
  claim is_moved(at, place, steps, result) and are_writes(problem, result)
  claim end_of(problem, result) == problem.desired()
  claim every moved: List<Step> {
    if is_moved(at, place, steps, moved) and is_path(problem, moved) { moved == result }
  }

  order = List.filled_by(steps.size, index => {
    if index < at or index > place { return steps[index] }
    if index == place {
      return Step { setting: steps[at].setting, values: steps[place].values }
    }

    Step { setting: steps[index + 1].setting, values: held_back(problem, steps, at, index + 1) }
  })

  proof final_write_stays(problem, steps, at, place)
  prove is_moved(at, place, steps, order)
  prove are_writes(problem, order)
  prove every moved: List<Step> {
    if is_moved(at, place, steps, moved) and is_path(problem, moved) { moved == order }
  } by {
    same_writes_agree(problem, moved, order, order.size)
  }

  order
}

// By induction on `later`, a setting keeps the value of its final write.
proof fn final_write_stays(problem: Problem, steps: [Step], at: Int, later: Int) {
  require is_path(problem, steps), is_marked_write(problem, steps, at), at <= later < steps.size
  claim steps[later].values[steps[at].setting] == steps[at].values[steps[at].setting]

  if later > at { final_write_stays(problem, steps, at, later - 1) }
}

// By induction on `count`, the same writes leave the same configurations.
proof fn same_writes_agree(problem: Problem, one: [Step], other: [Step], count: Int) {
  require are_writes(problem, one), are_writes(problem, other), 0 <= count <= one.size == other.size
  require every at, step in one { is_same_write(step, other[at]) }
  claim every at in 0..count { one[at] == other[at] }

  if count > 0 { same_writes_agree(problem, one, other, count - 1) }
}

fn first_obstacle(problem: Problem, steps: [Step]) -> Obstacle? {
  proved require are_writes(problem, steps)
  claim (result is none) == is_path(problem, steps)

  for at, step in steps {
    invariant every earlier in 0..at {
      is_step(problem, values_after(problem, steps, earlier), steps[earlier])
    }

    before = problem.after(steps[..at])
    prove step.values == before.with_item_at(step.setting, step.value())
    clauses = objections_to(problem, before, step.setting, step.value())
    if not clauses.is_empty() { return Obstacle { step, clauses } }
  }

  none
}
