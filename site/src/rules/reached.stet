// The configurations that a search has reached, each with the write that first led to it.
import ./meaning { is_path, is_step, values_after }
import ./problem { Problem, Step }
import ./settings { Value }

// `waste` counts the writes beyond one for each change that an order through here will need.
pub data Node { step: Step, parent: Size, waste: Int }

// The first node is the current configuration, so its step's setting and its parent mean nothing.
pub type Reached {
  pub readonly problem: Problem,
  pub readonly nodes: List<Node>,
  pub readonly places: Map<List<Value>, Size>,
}
  claim @nodes.size > 0 and @nodes[0].step.values == @problem.current()
  claim @places.has(@problem.current())
  claim every node in @nodes { node.step.values.size == @problem.settings.size }
  claim every at in 1..@nodes.size {
    @nodes[at].parent < at
      and is_step(@problem, @nodes[@nodes[at].parent].step.values, @nodes[at].step)
  }
  claim every values, at in @places { at < @nodes.size and @nodes[at].step.values == values }

pub fn Reached.new(problem: Problem) -> Reached {
  claim identical(result.problem, problem) and result.nodes.size == 1

  start = Node { step: Step { setting: 0, values: problem.current() }, parent: 0, waste: 0 }
  var places = Map<List<Value>, Size>()
  places[problem.current()] = 0
  Reached { problem, nodes: [start], places }
}

// A configuration that was reached before keeps the way that was found first.
pub fn Reached.add(edit self, take node: Node) {
  proved require node.parent < @nodes.size
    and is_step(@problem, @nodes[node.parent].step.values, node.step)
  claim @places.has(node.step.values) and extends(self, old self)

  if @places.has(node.step.values) { return }
  @places[node.step.values] = @nodes.size
  @nodes.push(node)
}

pub spec fn extends(later: Reached, earlier: Reached) -> Bool {
  identical(later.problem, earlier.problem)
    and later.nodes.size >= earlier.nodes.size
    and (every at, node in earlier.nodes { later.nodes[at] == node })
    and every values, _ in earlier.places { later.places.has(values) }
}

// The writes that lead from the current configuration to a node.
pub fn Reached.path_to(self, at: Size) -> List<Step> {
  require at < @nodes.size
  claim is_path(@problem, result)
  claim values_after(@problem, result, result.size) == @nodes[at].step.values

  if at == 0 { return [] }
  var steps = @path_to(@nodes[at].parent)
  steps.push(@nodes[at].step)
  steps
}

// The first of the nodes that have made the most changes, and then have the fewest detours to undo.
// Only those count where the setting `done` is at its desired value.
pub fn Reached.closest(self, done: Size? = none) -> Size? {
  var best: Size? = none, least = (0, 0)
  for at, node in @nodes {
    if done is some(it) and node.step.values[it] != @problem.settings[it].desired { continue }
    left = distance(@problem, node.step.values)
    if best is none or left < least { (best, least) = (at, left) }
  }

  best
}

// For each change that a node hasn't made and another has, the closest that those others come.
pub fn Reached.rivals_of(self, at: Size) -> List<Size> {
  changes = @problem.changes_left(@problem.current())
  unmade = @problem.changes_left(@nodes[at].step.values).filter(setting => changes.has(setting))
  Set.of(unmade.filter_map(setting => @closest(done: setting))).keys()
}

fn distance(problem: Problem, values: [Value]) -> (Int, Int) {
  var changes = 0, detours = 0
  for at, setting in problem.settings {
    if values[at] == setting.desired { continue }
    if setting.current == setting.desired { detours += 1 } else { changes += 1 }
  }

  (changes, detours)
}
