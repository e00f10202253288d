// The proof that the first way that a search finds is a shortest one, through any values at all.
// Any order is shadowed by its twin among the stops (rounding.stet), until it has wasted as much as
// the search has. None of this is compiled.
import ./meaning { is_path, is_shortest, is_step, is_workable, values_after }
import ./problem { Problem, Step }
import ./reached { Reached, has_within, most_waste }
import ./rounding { all_round_to, is_step_to_stop, step_survives }
import ./settings { Value }
import ./stops { are_enough }
import ./waste { more_desired_needs_less, step_is_accounted_for, still_to_write, wastes }

pub spec fn is_move(
  problem: Problem,
  stops: [List<Value>],
  before: [Value],
  step: Step,
  waste: Int,
) -> Bool {
  is_step_to_stop(problem, stops, before, step) and wastes(problem, before, step, waste)
}

// Whether the search has followed each write that leads to less waste than its last node has.
pub spec fn has_skipped_nothing(reached: Reached, stops: [List<Value>]) -> Bool {
  every node in reached.nodes {
    every step: Step {
      every waste in 0..3 {
        if is_move(reached.problem, stops, node.step.values, step, waste)
            and node.waste + waste < most_waste(reached) {
          has_within(reached, step.values, node.waste + waste)
        }
      }
    }
  }
}

// The waste of getting to a configuration in `count` writes.
spec fn waste_at(problem: Problem, values: [Value], count: Int) -> Int {
  count + still_to_write(problem, values) - still_to_write(problem, problem.current())
}

// Whether the search reached what `values` round to, in no more than `count` writes.
spec fn is_shadowed(reached: Reached, stops: [List<Value>], values: [Value], count: Int) -> Bool {
  any rounded, at in reached.places {
    all_round_to(reached.problem.settings, stops, values, rounded)
      and reached.nodes[at].waste <= waste_at(reached.problem, rounded, count)
  }
}

// The twin of a step from a shadowed configuration shadows where that step leads.
proof fn twin_is_shadow(
  reached: Reached,
  stops: [List<Value>],
  at: Size,
  count: Int,
  values: [Value],
  twin: Step,
) {
  spec problem = reached.problem

  require are_enough(problem, stops), has_skipped_nothing(reached, stops), at < reached.nodes.size

  spec node = reached.nodes[at]

  require reached.places.get(node.step.values) == at
  require node.waste <= waste_at(problem, node.step.values, count)
  require is_step_to_stop(problem, stops, node.step.values, twin)
  require all_round_to(problem.settings, stops, values, twin.values)
  require waste_at(problem, values, count + 1) < most_waste(reached)

  claim is_shadowed(reached, stops, values, count + 1)

  step_is_accounted_for(problem, node.step.values, twin)
  more_desired_needs_less(problem, values, twin.values)

  // The twin wastes no more than the step that it stands for, so the search has followed it.
  if twin.values != node.step.values {
    waste = waste_at(problem, twin.values, count + 1) - waste_at(problem, node.step.values, count)
    prove has_within(reached, twin.values, node.waste + waste)
  }
}

proof fn step_is_shadowed(
  reached: Reached,
  stops: [List<Value>],
  before: [Value],
  count: Int,
  step: Step,
) {
  spec problem = reached.problem

  require are_enough(problem, stops), has_skipped_nothing(reached, stops)
  require is_shadowed(reached, stops, before, count), is_step(problem, before, step)
  require waste_at(problem, step.values, count + 1) < most_waste(reached)

  claim is_shadowed(reached, stops, step.values, count + 1)

  prove every rounded, at in reached.places {
    if all_round_to(problem.settings, stops, before, rounded)
        and reached.nodes[at].waste <= waste_at(problem, rounded, count) {
      is_shadowed(reached, stops, step.values, count + 1)
    }
  } by {
    step_survives(problem, stops, before, rounded, step)
    prove every twin: Step {
      if is_step_to_stop(problem, stops, rounded, twin)
          and all_round_to(problem.settings, stops, step.values, twin.values) {
        is_shadowed(reached, stops, step.values, count + 1)
      }
    } by {
      twin_is_shadow(reached, stops, at, count, step.values, twin)
    }
  }
}

// By induction on `count`, since no write makes more than one change.
proof fn waste_is_never_negative(problem: Problem, steps: [Step], count: Int) {
  require is_path(problem, steps), 0 <= count <= steps.size
  claim waste_at(problem, values_after(problem, steps, count), count) >= 0

  if count > 0 {
    waste_is_never_negative(problem, steps, count - 1)
    step_is_accounted_for(problem, values_after(problem, steps, count - 1), steps[count - 1])
  }
}

// By induction on `count`, a path is shadowed until it has wasted as much as the search has.
proof fn path_is_shadowed(reached: Reached, stops: [List<Value>], steps: [Step], count: Int) {
  spec problem = reached.problem

  require are_enough(problem, stops), has_skipped_nothing(reached, stops)
  require is_path(problem, steps), 0 <= count <= steps.size

  spec values = values_after(problem, steps, count)

  require waste_at(problem, values, count) < most_waste(reached)

  claim is_shadowed(reached, stops, values, count)

  if count > 0 {
    before = values_after(problem, steps, count - 1)
    step_is_accounted_for(problem, before, steps[count - 1])
    path_is_shadowed(reached, stops, steps, count - 1)
    step_is_shadowed(reached, stops, before, count - 1, steps[count - 1])
  }
}

proof fn no_order_wastes_less(reached: Reached, stops: [List<Value>], goal: Size, steps: [Step]) {
  spec problem = reached.problem

  require reached.places.get(problem.desired()) == goal, is_workable(problem, steps)
  require reached.nodes[goal].waste <= 0
    or (are_enough(problem, stops) and has_skipped_nothing(reached, stops))

  claim reached.nodes[goal].waste <= waste_at(problem, problem.desired(), steps.size)

  waste_is_never_negative(problem, steps, steps.size)
  if reached.nodes[goal].waste > waste_at(problem, problem.desired(), steps.size) {
    path_is_shadowed(reached, stops, steps, steps.size)
    prove every rounded, _ in reached.places {
      if all_round_to(problem.settings, stops, problem.desired(), rounded) {
        rounded == problem.desired()
      }
    }
  }
}

// An order with no waste is a shortest one, whatever values the search left out.
pub proof fn first_way_is_shortest(
  reached: Reached,
  stops: [List<Value>],
  goal: Size,
  order: [Step],
) {
  spec problem = reached.problem

  require reached.places.get(problem.desired()) == goal
  require reached.nodes[goal].waste <= 0
    or (are_enough(problem, stops) and has_skipped_nothing(reached, stops))
  require waste_at(problem, problem.desired(), order.size) == reached.nodes[goal].waste

  claim is_shortest(problem, order)

  prove every steps: List<Step> {
    if is_workable(problem, steps) { order.size <= steps.size }
  } by {
    no_order_wastes_less(reached, stops, goal, steps)
  }
}
