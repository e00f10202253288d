// The changes that the engineer can make to a problem.
import ./clauses { Clause, Comparison }
import ./meaning { is_satisfied }
import ./meaning/rejections { is_named }
import ./names { check_names }
import ./problem { Problem }
import ./refusal { Refusal }
import ./settings { Setting, Value }
import ./wording { tags }

// The two configurations that she enters.
pub table End | label: Str {
  current     | "Current"
  desired     | "Desired"
}

pub fn End.of_setting(self, setting: Setting) -> Value {
  if self == :current { setting.current } else { setting.desired }
}

// Reads a number within the setting's range, or the name of one of a mode's options.
pub fn read_value(setting: Setting, text: Str) -> Value {
  claim if succeeds { setting.low <= result <= setting.high }
  claim if succeeds {
    if setting.kind == :mode {
      setting.options.get(result) == text
    } else {
      setting.kind.parse(text) == result
    }
  }

  if setting.kind == :mode {
    return setting.options.find(text)
      else fail Refusal { reason: "{setting.name} has no such option." }
  }

  if setting.kind.parse(text) is some(value) and setting.low <= value <= setting.high {
    return value
  }

  fail Refusal { reason: "{setting.name} takes {setting.range()}, in steps of {setting.show(1)}." }
}

pub fn set_value(edit problem: Problem, at: Size, end: End, text: Str) {
  require at < problem.settings.size
  spec was = (old problem).settings[at]
  claim if read_value(was, text) returns value {
    succeeds
      and problem.settings == (old problem).settings.with_item_at(at, match end {
        :current => Setting { ..was, current: value }
        :desired => Setting { ..was, desired: value }
      })
  }

  claim succeeds == (read_value(was, text) succeeds)
  claim if fails { problem == old problem }
  claim problem.clauses == (old problem).clauses and problem.marked == (old problem).marked

  value = read_value(problem.settings[at], text)
  match end {
    :current => problem.settings[at].current = value
    :desired => problem.settings[at].desired = value
  }
}

// Plans the way back.
pub fn swap_ends(edit problem: Problem) {
  claim problem.current() == (old problem).desired()
    and problem.desired() == (old problem).current()
  claim problem.clauses == (old problem).clauses and problem.marked == (old problem).marked
  claim problem.settings.map(it => it.limits) == (old problem).settings.map(it => it.limits)

  problem.settings =
    problem.settings.map(it => Setting { ..it, current: it.desired, desired: it.current })
}

// Gives a setting the mark "Write last", taking it from any other, or else takes it off that one.
pub fn set_mark(edit problem: Problem, at: Size, is_marked: Bool) {
  require at < problem.settings.size
  claim (problem.marked == at) == is_marked
  claim every other: Size {
    if other != at {
      (problem.marked == other) == (not is_marked and (old problem).marked == other)
    }
  }

  claim problem.settings == (old problem).settings and problem.clauses == (old problem).clauses

  if is_marked { problem.marked = at } else if problem.marked == at { problem.marked = none }
}

// Whether a value of one setting is the same option, or the same quantity, as a value of another.
spec fn is_same_value(setting: Setting, value: Int, original: Setting, was: Int) -> Bool {
  setting.kind == original.kind
    and if original.kind == :mode {
      setting.options.get(value) is some(option) and original.options.get(was) == option
    } else {
      value == was
    }
}

// Whether comparisons say what `originals` did, once the setting at `at` has been redefined.
spec fn say_the_same(
  comparisons: [Comparison],
  originals: [Comparison],
  at: Int,
  setting: Setting,
  original: Setting,
) -> Bool {
  comparisons.size == originals.size and every index, was in originals {
    now = comparisons[index]
    now == Comparison { ..was, amount: now.amount }
      and if was.setting == at {
        is_same_value(setting, now.amount, original, was.amount)
      } else {
        now.amount == was.amount
      }
  }
}

spec fn reads_the_same(
  clause: Clause,
  was: Clause,
  at: Int,
  setting: Setting,
  original: Setting,
) -> Bool {
  clause.is_on == was.is_on
    and clause.locked == was.locked
    and say_the_same(clause.conditions, was.conditions, at, setting, original)
    and say_the_same(clause.needs, was.needs, at, setting, original)
    and (setting.kind == original.kind or not is_named(at, was))
}

// Adds a setting, or puts it in place of the one at a position.
pub fn put_setting(edit problem: Problem, position: Size?, setting: Setting) {
  spec before = old problem
  claim if fails { problem == before }
  claim problem.marked == before.marked
  claim if succeeds and position is none {
    problem.settings == before.settings + [setting] and problem.clauses == before.clauses
  }

  claim if succeeds and position is some(at) {
    at < before.settings.size
      and problem.settings == before.settings.with_item_at(at, setting)
      and problem.clauses.size == before.clauses.size
      and every index, clause in problem.clauses {
        reads_the_same(clause, before.clauses[index], at, setting, before.settings[at])
      }
  }

  check_names(setting, problem.settings, position)
  at = position else return problem.settings.push(setting)
  var all = copy problem.settings
  all[at] = setting
  problem = Problem {
    ..problem,
    settings: all,
    clauses: clauses_after_change(problem, at, setting),
  }
}

// A clause goes on naming the same option of a mode, wherever that option has moved to.
fn clauses_after_change(problem: Problem, at: Size, changed: Setting) -> List<Clause> {
  require at < problem.settings.size
  claim if succeeds {
    result.size == problem.clauses.size and every index, clause in result {
      reads_the_same(clause, problem.clauses[index], at, changed, problem.settings[at])
    }
  }

  (original, users) = (problem.settings[at], problem.clauses_about(at))
  if changed.kind != original.kind and not users.is_empty() {
    fail Refusal { reason: "Its kind can't change while it's used by {tags(users)}." }
  }

  var clauses = List<Clause>()
  for clause in problem.clauses {
    clauses.push(Clause {
      ..clause,
      conditions: following_options(clause.conditions, at, changed, original),
      needs: following_options(clause.needs, at, changed, original),
    })
  }

  clauses
}

fn following_options(
  comparisons: [Comparison],
  at: Size,
  changed: Setting,
  original: Setting,
) -> List<Comparison> {
  claim if succeeds
      and (changed.kind == original.kind or every it in comparisons { it.setting != at }) {
    say_the_same(result, comparisons, at, changed, original)
  }

  comparisons.map(comparison => {
    if comparison.setting != at or original.kind != :mode { return comparison }
    option = original.options[comparison.amount]
    moved = changed.options.find(option)
      else fail Refusal { reason: "A clause still uses the option {option}." }
    Comparison { ..comparison, amount: moved }
  })
}

// So a clause that reads the same is satisfied by the same configurations, whichever position a
// mode's option now has.
pub proof fn redefining_keeps_meaning(
  problem: Problem,
  at: Size,
  setting: Setting,
  index: Size,
  clause: Clause,
  values: [Value],
  value: Value,
) {
  require at < problem.settings.size == values.size, index < problem.clauses.size
  require reads_the_same(clause, problem.clauses[index], at, setting, problem.settings[at])
  require is_same_value(setting, value, problem.settings[at], values[at])
  claim is_satisfied(clause, values.with_item_at(at, value))
    == is_satisfied(problem.clauses[index], values)
}

// Where the setting at a position was, before the one at `removed` was deleted.
spec fn former(at: Int, removed: Int) -> Int {
  if at < removed { at } else { at + 1 }
}

// Whether a clause judges the settings that are left just as `original` did.
spec fn means_the_same_without(removed: Int, clause: Clause, original: Clause) -> Bool {
  clause.is_on == original.is_on
    and (if clause.locked is some(locked) {
      original.locked == former(locked, removed)
    } else {
      original.locked is none
    })
    and every values: List<Value> {
      if 0 <= removed < values.size {
        is_satisfied(clause, values[..removed] + values[removed + 1..])
          == is_satisfied(original, values)
      }
    }
}

// Also removes the clauses that name the setting, and its mark.
pub fn remove_setting(edit problem: Problem, removed: Size) {
  require removed < problem.settings.size
  spec survivors = (old problem).clauses.filter(clause => not is_named(removed, clause))
  claim problem.settings
    == (old problem).settings[..removed] + (old problem).settings[removed + 1..]
  claim problem.clauses.size == survivors.size and every at, clause in problem.clauses {
    means_the_same_without(removed, clause, survivors[at])
  }

  claim if problem.marked is some(at) {
    (old problem).marked == former(at, removed)
  } else {
    (old problem).marked is none or (old problem).marked == removed
  }

  marked = if problem.marked == removed { none } else { problem.marked }
  kept = problem.clauses.filter(clause => not clause.mentions().has(removed))
  problem = Problem {
    settings: problem.settings[..removed] + problem.settings[removed + 1..],
    clauses: kept.map(clause => renumbered(clause, removed)),
    marked: marked.map(at => closed_up(at, removed)),
  }
}

fn renumbered(clause: Clause, removed: Size) -> Clause {
  claim if not is_named(removed, clause) { means_the_same_without(removed, result, clause) }

  moved = clause.map_comparisons(it => Comparison {
    ..it,
    setting: closed_up(it.setting, removed),
    other: it.other.map(other => closed_up(other, removed)),
  })

  Clause { ..moved, locked: clause.locked.map(locked => closed_up(locked, removed)) }
}

fn closed_up(at: Size, removed: Size) -> Size {
  if at > removed { at - 1 } else { at }
}
