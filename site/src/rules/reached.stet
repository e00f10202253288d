// The configurations that a search has reached, each with the write that first led to it.
import ./meaning { is_at_desired, is_path, values_after }
import ./meaning/dead_ends { changes_to_make, detours_to_undo, has_made, is_as_close, is_unmade }
import ./problem { Problem, Step }
import ./settings { Value }
import ./waste { step_is_accounted_for, still_to_write, wastes }

// `waste` counts the writes beyond one for each change that an order through here will need.
pub data Node { step: Step, parent: Size, waste: Int }

// The first node is the current configuration, so its step's setting and its parent mean nothing.
pub type Reached {
  pub readonly problem: Problem,
  pub readonly nodes: List<Node>,
  pub readonly places: Map<List<Value>, Size>,
}
  claim @nodes.size > 0 and @nodes[0].step.values == @problem.current() and @nodes[0].waste == 0
  claim @places.has(@problem.current())
  claim every node in @nodes { node.step.values.size == @problem.settings.size }
  claim every at in 1..@nodes.size {
    @nodes[at].parent < at and follows(@problem, @nodes[@nodes[at].parent], @nodes[at])
  }
  claim every later in 0..@nodes.size {
    every earlier in 0..later { @nodes[earlier].waste <= @nodes[later].waste }
  }
  claim every at, node in @nodes { @places.get(node.step.values) == at }
  claim every values, at in @places { at < @nodes.size and @nodes[at].step.values == values }

spec fn follows(problem: Problem, parent: Node, node: Node) -> Bool {
  wastes(problem, parent.step.values, node.step, node.waste - parent.waste)
}

// Nodes are added in order of waste, so this is how far the search has got.
pub spec fn most_waste(reached: Reached) -> Int { reached.nodes[reached.nodes.size - 1].waste }

// Whether a configuration has been reached with no more than this waste.
pub spec fn has_within(reached: Reached, values: [Value], waste: Int) -> Bool {
  reached.places.get(values) is some(at) and reached.nodes[at].waste <= waste
}

pub fn Reached.new(problem: Problem) -> Reached {
  claim identical(result.problem, problem) and result.nodes.size == 1

  start = Node { step: Step { setting: 0, values: problem.current() }, parent: 0, waste: 0 }
  var places = Map<List<Value>, Size>()
  places[problem.current()] = 0
  Reached { problem, nodes: [start], places }
}

// A configuration that was reached before keeps the way that was found first.
pub fn Reached.add(edit self, take node: Node) {
  proved require node.parent < @nodes.size
    and follows(@problem, @nodes[node.parent], node)
    and most_waste(self) <= node.waste
  claim has_within(self, node.step.values, node.waste) and extends(self, old self)
  claim most_waste(self) <= node.waste
  claim every at in (old @nodes).size..@nodes.size { @nodes[at].waste == node.waste }

  if @places.has(node.step.values) { return }
  @places[node.step.values] = @nodes.size
  @nodes.push(node)
}

pub spec fn extends(later: Reached, earlier: Reached) -> Bool {
  identical(later.problem, earlier.problem)
    and later.nodes.size >= earlier.nodes.size
    and (every at, node in earlier.nodes { later.nodes[at] == node })
    and every values, at in earlier.places { later.places.get(values) == at }
}

// The writes that lead from the current configuration to a node.
pub fn Reached.path_to(self, at: Size) -> List<Step> {
  require at < @nodes.size
  claim is_path(@problem, result)
  claim values_after(@problem, result, result.size) == @nodes[at].step.values
  claim result.size + still_to_write(@problem, @nodes[at].step.values)
    == still_to_write(@problem, @problem.current()) + @nodes[at].waste

  if at == 0 { return [] }
  proof step_is_accounted_for(@problem, @nodes[@nodes[at].parent].step.values, @nodes[at].step)
  var steps = @path_to(@nodes[at].parent)
  steps.push(@nodes[at].step)
  steps
}

// Whether no node is closer than the one at `at`, of those that have made the change `done`.
pub spec fn is_closest_node(reached: Reached, at: Int, done: Size?) -> Bool {
  best = reached.nodes.get(at) else return false
  has_made(reached.problem, best.step.values, done) and every node in reached.nodes {
    if has_made(reached.problem, node.step.values, done) {
      is_as_close(reached.problem, best.step.values, node.step.values)
    }
  }
}

// The first of the nodes that have made the most changes, and then have the fewest detours to undo.
// Only those count where the setting `done` is at its desired value.
pub fn Reached.closest(self, done: Size? = none) -> Size? {
  claim if result is some(at) {
    is_closest_node(self, at, done)
  } else {
    every node in @nodes { not has_made(@problem, node.step.values, done) }
  }

  var best: Size? = none, least = (0, 0)
  for at, node in @nodes {
    invariant if best is some(it) {
      it < at
        and has_made(@problem, @nodes[it].step.values, done)
        and least.0 == changes_to_make(@problem, @nodes[it].step.values)
        and least.1 == detours_to_undo(@problem, @nodes[it].step.values)
    }

    invariant every earlier in 0..at {
      if has_made(@problem, @nodes[earlier].step.values, done) {
        best is some(it)
          and is_as_close(@problem, @nodes[it].step.values, @nodes[earlier].step.values)
      }
    }

    if done is some(it) and node.step.values[it] != @problem.settings[it].desired { continue }
    left = distance(@problem, node.step.values)
    if best is none or left < least { (best, least) = (at, left) }
  }

  best
}

// For each change that a node hasn't made and another has, the closest that those others come.
pub fn Reached.rivals_of(self, at: Size) -> List<Size> {
  require at < @nodes.size
  claim every rival in result {
    any setting: Size {
      is_unmade(@problem, @nodes[at].step.values, setting) and is_closest_node(self, rival, setting)
    }
  }

  claim every setting: Size {
    if is_unmade(@problem, @nodes[at].step.values, setting)
        and any node in @nodes { is_at_desired(@problem, node.step.values, setting) } {
      any rival in result { is_closest_node(self, rival, setting) }
    }
  }

  changes = @problem.changes_left(@problem.current())
  unmade = @problem.changes_left(@nodes[at].step.values).filter(setting => changes.has(setting))
  prove every setting: Size {
    unmade.has(setting) == is_unmade(@problem, @nodes[at].step.values, setting)
  }

  var rivals = List<Size>()
  for done, setting in unmade {
    invariant every earlier in 0..done {
      if any node in @nodes { is_at_desired(@problem, node.step.values, unmade[earlier]) } {
        any rival in rivals { is_closest_node(self, rival, unmade[earlier]) }
      }
    }

    if @closest(done: setting) is some(rival) and not rivals.has(rival) { rivals.push(rival) }
  }

  rivals
}

fn distance(problem: Problem, values: [Value]) -> (Int, Int) {
  claim result.0 == changes_to_make(problem, values)
    and result.1 == detours_to_undo(problem, values)

  var changes = 0, detours = 0
  for at, setting in problem.settings {
    if values[at] == setting.desired { continue }
    if setting.current == setting.desired { detours += 1 } else { changes += 1 }
  }

  (changes, detours)
}
