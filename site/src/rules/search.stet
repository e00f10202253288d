// The search for a shortest workable order.
import ./closest { closest_node_is_closest, is_finished, some_node_makes }
import ./controller { accepts, written }
import ./meaning { end_of, has_order, is_accepted, is_allowed, is_shortest, is_workable }
import ./meaning/dead_ends { are_dead_ends, can_be_made, is_best_try, is_unmade }
import ./problem { Problem, Step }
import ./reached { Node, Reached, extends, has_within, is_closest_node, most_waste }
import ./rounding { is_closed, no_order_exists }
import ./settings { Setting, Value }
import ./shortest { first_way_is_shortest, has_skipped_nothing, is_move }
import ./stops { choose }
import ./waste { Waste, waste_of, wastes }

// How many writes the search may try, and how many values it may list for one setting.
pub data Budget { trials: Size, stops: Size }

// Which part of its budget a search ran out of. The page calls that stopping at its limit.
pub type Shortage = out_of_trials | out_of_stops

// An order `may_be_long` if a shorter one could need values that the search didn't list. If there's
// none, `closest` leads as close to the desired values as any writes can, and each of the `rivals`
// makes a change that it doesn't, at the cost of another.
pub type Outcome =
  | found(steps: List<Step>, may_be_long: Bool)
  | impossible(closest: List<Step>, rivals: List<List<Step>>)
  | stopped(Shortage)

pub fn search(problem: Problem, budget: Budget) -> Outcome {
  claim if result is :found(steps, _) { is_workable(problem, steps) }
  claim if result is :found(steps, false) { is_shortest(problem, steps) }

  // However small the budget is, nobody is told to give up on a change that could be made.
  claim if result is :impossible(_, _) { not has_order(problem) }

  // Then "the closest you can get" is so, and no change that could be made is passed over.
  claim if result is :impossible(closest, rivals) { are_dead_ends(problem, closest, rivals) }

  // The budget for values is only blamed when it was used up.
  claim if result is :stopped(:out_of_stops) | :found(_, true) {
    any stops in choose(problem, budget.stops).values { stops.size > budget.stops }
  }

  stops = choose(problem, budget.stops)
  var reached = Reached(problem)
  dive(edit reached, stops.values)
  is_exhausted = explore(edit reached, stops.values, budget.trials)
  if reached.places.get(problem.desired()) is some(goal) {
    may_be_long = not stops.is_complete and reached.nodes[goal].waste > 0
    steps = reached.path_to(goal)
    proof if not may_be_long { first_way_is_shortest(reached, stops.values, goal, steps) }
    return :found(steps, may_be_long)
  }

  if not is_exhausted { return :stopped(:out_of_trials) }
  if not stops.is_complete { return :stopped(:out_of_stops) }
  proof no_order_exists(problem, stops.values, reached.places)
  (closest, rivals) = best_tries(reached, stops.values)
  :impossible(closest, rivals)
}

// The writes that come closest, and their rivals. Only the claims need the stops.
fn best_tries(reached: Reached, stops: [List<Value>]) -> (List<Step>, List<List<Step>>) {
  spec problem = reached.problem
  proved require is_finished(reached, stops)
  claim are_dead_ends(problem, result.0, result.1)

  closest = reached.closest() else panic("the current configuration is always reached")
  ends = reached.rivals_of(closest)
  steps = reached.path_to(closest)
  rivals = ends.map(end => reached.path_to(end))
  proof closest_node_is_closest(reached, stops, closest, none)
  prove every at, end in ends {
    every setting: Size {
      if is_closest_node(reached, end, setting) { is_best_try(problem, rivals[at], setting) }
    }
  } by {
    closest_node_is_closest(reached, stops, end, setting)
  }

  prove every setting: Size {
    if is_unmade(problem, end_of(problem, steps), setting) and can_be_made(problem, setting) {
      any end in ends { is_closest_node(reached, end, setting) }
    }
  } by {
    some_node_makes(reached, stops, setting)
  }

  (steps, rivals)
}

// Makes any desired change that's accepted, until none is. That solves an easy problem at once,
// where exploring would go through every subset of its changes.
fn dive(edit reached: Reached, stops: [List<Value>]) {
  require stops.size == reached.problem.settings.size
  proved require most_waste(reached) == 0
  claim identical(reached.problem, old reached.problem) and most_waste(reached) == 0

  for _ in 0..stops.size {
    parent = reached.nodes.size - 1
    (steps, _) = moves(reached.problem, stops, reached.nodes[parent].step.values, 0)
    step = steps.first() else return
    reached.add(Node { step, parent, waste: 0 })
  }
}

// Whether all the writes of one waste have been followed from the first `count` nodes.
spec fn is_followed(reached: Reached, stops: [List<Value>], count: Int, waste: Int) -> Bool {
  0 <= count <= reached.nodes.size and every at in 0..count {
    every step: Step {
      if is_move(reached.problem, stops, reached.nodes[at].step.values, step, waste) {
        has_within(reached, step.values, reached.nodes[at].waste + waste)
      }
    }
  }
}

// Adds configurations until the desired one is among them or the trials run out, or returns true if
// there are no more to add. They're added in order of waste, so the first way to each is a shortest
// one. With only three wastes, a cursor into the nodes for each does the work of a priority queue.
fn explore(edit reached: Reached, stops: [List<Value>], max_trials: Size) -> Bool {
  require stops.size == reached.problem.settings.size
  proved require most_waste(reached) == 0
  claim identical(reached.problem, old reached.problem)
  claim if result { is_closed(reached.problem, stops, reached.places) }
  claim has_skipped_nothing(reached, stops)

  desired = reached.problem.desired()
  var cursors: [Size; 3] = [0; 3], trials = 0
  while not reached.places.has(desired) {
    invariant every waste in 0..3 { is_followed(reached, stops, cursors[waste], waste) }
    invariant every waste in 0..3 {
      if reached.nodes.get(cursors[waste]) is some(node) {
        most_waste(reached) <= node.waste + waste
      }
    }

    waste = next_waste(reached.nodes, cursors) else return true
    if trials >= max_trials { return false }
    trials += follow(edit reached, stops, cursors[waste], waste)
    cursors[waste] += 1
  }

  false
}

// Which cursor's writes lead to the least waste in all, or none if every cursor is at the end.
fn next_waste(nodes: [Node], cursors: [Size; 3]) -> Waste? {
  claim if result is some(waste) {
    cursors[waste] < nodes.size and every other in 0..3 {
      if nodes.get(cursors[other]) is some(node) {
        nodes[cursors[waste]].waste + waste <= node.waste + other
      }
    }
  } else {
    every at in cursors { at >= nodes.size }
  }

  all: [Waste; 3] = [0, 1, 2]
  all
    .filter(waste => cursors[waste] < nodes.size)
    .min_by(waste => nodes[cursors[waste]].waste + waste)
}

// Tries each write of one waste from a node, and returns how many there were.
fn follow(edit reached: Reached, stops: [List<Value>], parent: Size, waste: Waste) -> Int {
  require stops.size == reached.problem.settings.size and parent < reached.nodes.size
  proved require most_waste(reached) <= reached.nodes[parent].waste + waste
  claim extends(reached, old reached) and most_waste(reached) <= reached.nodes[parent].waste + waste
  claim every at in (old reached).nodes.size..reached.nodes.size {
    reached.nodes[at].waste == reached.nodes[parent].waste + waste
  }

  claim every step: Step {
    if is_move(reached.problem, stops, reached.nodes[parent].step.values, step, waste) {
      has_within(reached, step.values, reached.nodes[parent].waste + waste)
    }
  }

  total = reached.nodes[parent].waste + waste
  (steps, trials) = moves(reached.problem, stops, reached.nodes[parent].step.values, waste)
  for step in steps { reached.add(Node { step, parent, waste: total }) }

  trials
}

// The writes of one waste that the controller accepts, and how many were tried.
fn moves(
  problem: Problem,
  stops: [List<Value>],
  before: [Value],
  waste: Waste,
) -> (List<Step>, Int) {
  require stops.size == problem.settings.size == before.size
  claim every step in result.0 { wastes(problem, before, step, waste) }
  claim every step: Step {
    if is_move(problem, stops, before, step, waste) { result.0.has(step) }
  }

  var steps = List<Step>(), trials = 0
  for at, setting in problem.settings {
    values = values_to_try(setting, stops[at], before[at], waste)
    trials += values.size
    steps += accepted_steps(problem, before, at, values)
  }

  (steps, trials)
}

fn values_to_try(setting: Setting, stops: [Value], held: Value, waste: Waste) -> List<Value> {
  claim every value in result {
    is_allowed(setting, value) and value != held and waste_of(setting, held, value) == waste
  }

  claim every stop in stops {
    if stop != held and is_allowed(setting, stop) and waste_of(setting, held, stop) == waste {
      result.has(stop)
    }
  }

  is_home = held == setting.desired
  if waste == 0 {
    return if is_home { [] } else { [setting.desired] }
  }

  if is_home != (waste == 2) { return [] }
  stops.filter(stop => stop != held and stop != setting.desired and setting.allows(stop))
}

fn accepted_steps(problem: Problem, before: [Value], setting: Size, values: [Value]) -> List<Step> {
  require setting < before.size == problem.settings.size
  claim every step: Step {
    result.has(step)
      == (step.setting == setting
        and is_accepted(problem, setting, before, step.values)
        and values.has(step.values[setting]))
  }

  var steps = List<Step>()
  for value in values {
    after = written(before, setting, value)
    if accepts(problem, setting, before, after) { steps.push(Step { setting, values: after }) }
  }

  steps
}
