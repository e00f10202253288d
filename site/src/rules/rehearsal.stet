// What the controller makes of writes that the engineer has put in order herself.
import ./controller { objections_to }
import ./meaning { is_valid, is_within_limits, is_workable, values_after }
import ./meaning/rejections { are_objections, can_write }
import ./problem { Problem, Step }
import ./settings { Setting, Value, no_limits }

// The id stays with a write as it's moved about.
pub data Write { id: Size, setting: Size, value: Value }

// `rejections` has the clauses that rejected each write, by its id. `values` is what's left.
pub data Rehearsal { rejections: Map<Size, List<Size>>, values: List<Value> }

spec fn have_own_ids(writes: [Write]) -> Bool {
  every later in 0..writes.size {
    every earlier in 0..later { writes[earlier].id != writes[later].id }
  }
}

// The configuration after the first `count` writes, where a rejected one changes nothing.
spec fn left_by(problem: Problem, writes: [Write], count: Int) -> [Value] {
  require 0 <= count <= writes.size
  claim result.size == problem.settings.size

  if count == 0 { return problem.settings.map(setting => setting.current) }
  (before, write) = (left_by(problem, writes, count - 1), writes[count - 1])
  if not can_write(problem, before, write.setting, write.value) { return before }
  before.with_item_at(write.setting, write.value)
}

// Whether a write is marked as rejected just when it is, and by just the clauses that reject it.
spec fn is_judged(problem: Problem, before: [Value], write: Write, marked: List<Size>?) -> Bool {
  is_accepted = can_write(problem, before, write.setting, write.value)
  clauses = marked else return is_accepted
  not is_accepted and are_objections(clauses, problem, before, write.setting, write.value)
}

// The writes that a loader makes if it just goes down the table.
pub fn in_table_order(problem: Problem) -> List<Write> {
  claim have_own_ids(result)
  claim every write in result { problem.settings.get(write.setting)?.desired == write.value }
  claim every at, setting in problem.settings {
    (any write in result { write.setting == at }) == (setting.current != setting.desired)
  }

  problem.changes_left(problem.current())
    .map(at => Write { id: at, setting: at, value: problem.settings[at].desired })
}

// An order that she has arranged, with the settings that it's for.
pub data Arrangement { settings: List<Setting> = [], writes: List<Write> = [] }

// Her order, unless the settings have since changed in more than their names and how they may
// detour.
pub fn Arrangement.writes_for(self, problem: Problem) -> List<Write> {
  is_current = @settings.map(essentials) == problem.settings.map(essentials)
  if is_current { @writes } else { in_table_order(problem) }
}

fn essentials(setting: Setting) -> Setting {
  Setting { ..setting, name: "", may_detour: false, limits: no_limits }
}

// Whether a write is a detour that breaks her limits. The controller doesn't mind if it is.
pub fn is_outside_limits(setting: Setting, value: Value) -> Bool {
  claim result == (value != setting.desired and not is_within_limits(setting, value))

  value != setting.desired and not setting.limits.admit(value)
}

pub fn writes_of(steps: [Step]) -> List<Write> {
  claim have_own_ids(result) and result.size == steps.size
  claim every at, step in steps {
    result[at].setting == step.setting and step.values.get(step.setting) == result[at].value
  }

  List.filled_by(steps.size, at => Write {
    id: at,
    setting: steps[at].setting,
    value: steps[at].value(),
  })
}

// A rejected write changes nothing, and the loader carries on with the next.
pub fn rehearse(problem: Problem, writes: [Write]) -> Rehearsal {
  claim result.values == left_by(problem, writes, writes.size)
  claim if have_own_ids(writes) {
    every at, write in writes {
      is_judged(problem, left_by(problem, writes, at), write, result.rejections.get(write.id))
    }
  }

  // The tally counts the rejections, so there's none for a write that isn't in the list.
  claim every id, _ in result.rejections {
    any write in writes { write.id == id }
  }

  claim if is_valid(problem, problem.current()) { is_valid(problem, result.values) }

  var rejections = Map<Size, List<Size>>(), values = problem.current()
  for done, write in writes {
    invariant values == left_by(problem, writes, done)
    invariant every id, _ in rejections {
      any at in 0..done { writes[at].id == id }
    }

    invariant if have_own_ids(writes) {
      every at in 0..done {
        is_judged(problem, left_by(problem, writes, at), writes[at], rejections.get(writes[at].id))
      }
    }

    clauses = objections_to(problem, values, write.setting, write.value)
    if clauses.is_empty() {
      values[write.setting] = write.value
    } else {
      rejections[write.id] = clauses
    }
  }

  Rehearsal { rejections, values }
}

// The bench never turns down an order that the page proposed.
pub proof fn accepts_a_workable_order(problem: Problem, steps: [Step]) {
  require is_workable(problem, steps)
  claim if writes_of(steps) returns writes and rehearse(problem, writes) returns rehearsed {
    rehearsed.rejections.is_empty() and rehearsed.values == problem.desired()
  }

  writes = writes_of(steps)
  prove every count in 0..=steps.size {
    left_by(problem, writes, count) == values_after(problem, steps, count)
  }
}
