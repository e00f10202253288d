// The proof that the closest configuration that a finished search reached is the closest there is,
// through any values at all. None of this is compiled.
import ./controller { written }
import ./meaning { end_of, is_at_desired, is_path }
import ./meaning/dead_ends {
  are_dead_ends, can_be_extended, can_be_made, changes_to_make, detours_to_undo, has_made,
  is_as_close, is_best_try, is_change, is_closest, is_dead_end, is_unmade,
}
import ./meaning/mildness { gets_as_far }
import ./meaning/rejections { can_write }
import ./problem { Problem, Step }
import ./reached { Reached, is_closest_node }
import ./rounding { end_is_matched, is_closed, keeps_desired }
import ./settings { Value }
import ./stops { are_enough }

// Whether a search had all of the stops, and followed every write of one.
pub spec fn is_finished(reached: Reached, stops: [List<Value>]) -> Bool {
  are_enough(reached.problem, stops) and is_closed(reached.problem, stops, reached.places)
}

proof fn count_is_at_most(items: [Int], rarer: fn(Int) -> Bool, commoner: fn(Int) -> Bool) {
  require every item in items {
    if rarer(item) { commoner(item) }
  }

  claim items.count(rarer) <= items.count(commoner)
  claim if any item in items { commoner(item) and not rarer(item) } {
    items.count(rarer) < items.count(commoner)
  }

  if items.size > 0 { count_is_at_most(items[..items.size - 1], rarer, commoner) }
}

// Having more of the desired values is never further away, and is closer if there's any more.
proof fn more_is_closer(problem: Problem, values: [Value], other: [Value]) {
  require keeps_desired(problem, values, other)
  claim changes_to_make(problem, other) <= changes_to_make(problem, values)
  claim detours_to_undo(problem, other) <= detours_to_undo(problem, values)
  claim keeps_desired(problem, other, values) or not is_as_close(problem, values, other)

  positions = range_list(0, problem.settings.size)
  count_is_at_most(
    positions,
    at => is_unmade(problem, other, at),
    at => is_unmade(problem, values, at),
  )
  count_is_at_most(
    positions,
    at => not is_change(problem, at) and not is_at_desired(problem, other, at),
    at => not is_change(problem, at) and not is_at_desired(problem, values, at),
  )
}

// Some node does at least as well as any writes can.
proof fn some_node_is_as_close(reached: Reached, stops: [List<Value>], steps: [Step], done: Size?) {
  spec problem = reached.problem

  require is_finished(reached, stops), is_path(problem, steps)
  require has_made(problem, end_of(problem, steps), done)

  claim any node in reached.nodes {
    has_made(problem, node.step.values, done)
      and is_as_close(problem, node.step.values, end_of(problem, steps))
  }

  end = end_of(problem, steps)
  end_is_matched(problem, stops, reached.places, steps)
  prove every values, at in reached.places {
    if keeps_desired(problem, end, values) {
      has_made(problem, reached.nodes[at].step.values, done)
        and is_as_close(problem, reached.nodes[at].step.values, end)
    }
  }
}

// A desired value that could still be written would lead to a node that's closer.
proof fn no_change_is_accepted(
  reached: Reached,
  stops: [List<Value>],
  at: Int,
  done: Size?,
  setting: Size,
) {
  spec problem = reached.problem

  require is_finished(reached, stops),
    is_closest_node(reached, at, done),
    setting < problem.settings.size
  require not is_at_desired(problem, reached.nodes[at].step.values, setting)

  claim not can_write(
    problem,
    reached.nodes[at].step.values,
    setting,
    problem.settings[setting].desired,
  )

  (before, desired) = (reached.nodes[at].step.values, problem.settings[setting].desired)
  step = Step { setting, values: written(before, setting, desired) }
  more_is_closer(problem, before, step.values)
  if can_write(problem, before, setting, desired) {
    // The desired value is a stop, so the search would have followed this write.
    prove step.values == before.with_item_at(setting, desired)
    prove reached.places.has(step.values)
  }
}

pub proof fn closest_node_is_closest(reached: Reached, stops: [List<Value>], at: Int, done: Size?) {
  spec problem = reached.problem

  require is_finished(reached, stops), is_closest_node(reached, at, done)

  claim is_closest(problem, reached.nodes[at].step.values, done)
  claim is_dead_end(problem, reached.nodes[at].step.values)

  values = reached.nodes[at].step.values
  prove every steps: List<Step> {
    if is_path(problem, steps) and has_made(problem, end_of(problem, steps), done) {
      is_as_close(problem, values, end_of(problem, steps))
    }
  } by {
    some_node_is_as_close(reached, stops, steps, done)
  }

  prove every index, setting in problem.settings {
    if not is_at_desired(problem, values, index) {
      not can_write(problem, values, index, setting.desired)
    }
  } by {
    no_change_is_accepted(reached, stops, at, done, index)
  }
}

pub proof fn some_node_makes(reached: Reached, stops: [List<Value>], setting: Size) {
  spec problem = reached.problem

  require is_finished(reached, stops), can_be_made(problem, setting)

  claim any node in reached.nodes { is_at_desired(problem, node.step.values, setting) }

  prove every steps: List<Step> {
    if is_path(problem, steps) and is_at_desired(problem, end_of(problem, steps), setting) {
      any node in reached.nodes { is_at_desired(problem, node.step.values, setting) }
    }
  } by {
    some_node_is_as_close(reached, stops, steps, setting)
  }
}

// So easing the writes that lead to a dead end leaves a dead end, with the same changes made.
proof fn as_far_is_as_good(problem: Problem, steps: [Step], other: List<Step>, done: Size?) {
  require is_best_try(problem, steps, done), gets_as_far(problem, steps, other)
  require can_be_extended(other)
  claim is_best_try(problem, other, done) and gets_as_far(problem, other, steps)

  end = end_of(problem, other)
  more_is_closer(problem, end_of(problem, steps), end)
  prove every at, setting in problem.settings {
    if not is_at_desired(problem, end, at) { not can_write(problem, end, at, setting.desired) }
  } by {
    step = Step { setting: at, values: written(end, at, setting.desired) }
    more_is_closer(problem, end, step.values)
    if can_write(problem, end, at, setting.desired) {
      // One more write would then get closer than the closest.
      further = other + [step]
      prove is_path(problem, further) and end_of(problem, further) == step.values
    }
  }
}

// The closest and its rivals are still that once each has been eased.
pub proof fn easing_keeps_dead_ends(
  problem: Problem,
  closest: [Step],
  rivals: [List<Step>],
  eased_closest: List<Step>,
  eased_rivals: [List<Step>],
) {
  require are_dead_ends(problem, closest, rivals), eased_rivals.size == rivals.size
  require gets_as_far(problem, closest, eased_closest), can_be_extended(eased_closest)
  require every at, eased in eased_rivals {
    gets_as_far(problem, rivals[at], eased) and can_be_extended(eased)
  }

  claim are_dead_ends(problem, eased_closest, eased_rivals)

  as_far_is_as_good(problem, closest, eased_closest, none)
  prove every setting: Size {
    is_unmade(problem, end_of(problem, eased_closest), setting)
      == is_unmade(problem, end_of(problem, closest), setting)
  }

  prove every at, rival in rivals {
    every setting: Size {
      if is_best_try(problem, rival, setting) { is_best_try(problem, eased_rivals[at], setting) }
    }
  } by {
    // The lemma is used once for each change.
    as_far_is_as_good(problem, rival, eased_rivals[at], setting)
  }
}
