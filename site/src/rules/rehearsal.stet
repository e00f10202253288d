// What the controller makes of writes that the engineer has put in order herself.
import ./controller { objections_to }
import ./meaning { is_valid }
import ./problem { Problem, Step }
import ./settings { Value }

// The id stays with a write as it's moved about.
pub data Write { id: Size, setting: Size, value: Value }

// `rejections` has the clauses that rejected each write, by its id. `values` is what's left.
pub data Rehearsal { rejections: Map<Size, List<Size>>, values: List<Value> }

// The writes that a loader makes if it just goes down the table.
pub fn in_table_order(problem: Problem) -> List<Write> {
  problem.changes_left(problem.current())
    .map(at => Write { id: at, setting: at, value: problem.settings[at].desired })
}

pub fn writes_of(steps: [Step]) -> List<Write> {
  List.filled_by(steps.size, at => Write {
    id: at,
    setting: steps[at].setting,
    value: steps[at].value(),
  })
}

// A rejected write changes nothing, and the loader carries on with the next.
pub fn rehearse(problem: Problem, writes: [Write]) -> Rehearsal {
  claim if is_valid(problem, problem.current()) { is_valid(problem, result.values) }

  var rejections = Map<Size, List<Size>>(), values = problem.current()
  for write in writes {
    clauses = objections_to(problem, values, write.setting, write.value)
    if clauses.is_empty() {
      values[write.setting] = write.value
    } else {
      rejections[write.id] = clauses
    }
  }

  Rehearsal { rejections, values }
}
