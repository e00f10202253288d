// The values that the search tries for each setting, which are called its stops.
//
// A range may have millions of values, but few of them matter. The stops are chosen so that
// rounding every setting down to its nearest stop never breaks a clause. Any workable order then
// rounds to one that visits only stops, so a search of the stops misses nothing. rounding.stet
// proves that.
import ./clauses { Clause, Comparison, Relation }
import ./meaning { may_pass }
import ./problem { Problem }
import ./settings { Setting, Value }

// `values` has a list for each setting. It isn't complete if more stops were needed than allowed.
pub data Stops { values: List<List<Value>>, is_complete: Bool }

// A value that should be one of a setting's stops, and isn't yet.
data Gap { setting: Size, value: Value }

type Lead = Int where 0 <= it <= 1

// How far ahead of the other a relation may need its left side to stay, and then its right side.
table left_lead(relation: Relation) -> Lead? {
  :at_least or :equal => 0
  :above or :unequal  => 1
  :at_most or :below  => none
}

table right_lead(relation: Relation) -> Lead? {
  :at_most or :equal  => 0
  :below or :unequal  => 1
  :at_least or :above => none
}

// Whether a value at or above `floor` is still so after it's rounded down.
pub spec fn keeps_floor(setting: Setting, stops: [Value], floor: Int) -> Bool {
  if may_pass(setting, floor) {
    any stop in stops { stop == floor }
  }
}

pub spec fn covers(settings: [Setting], stops: [List<Value>], comparison: Comparison) -> Bool {
  left = comparison.setting
  if stops.size != settings.size or left >= settings.size { return false }
  right = comparison.other else {
    return if left_lead(comparison.relation) is some(lead) {
      keeps_floor(settings[left], stops[left], comparison.amount + lead)
    }
  }

  if right >= settings.size { return false }
  keeps_left = if left_lead(comparison.relation) is some(lead) {
    every stop in stops[right] {
      keeps_floor(settings[left], stops[left], stop + comparison.amount + lead)
    }
  }

  keeps_right = if right_lead(comparison.relation) is some(lead) {
    every stop in stops[left] {
      keeps_floor(settings[right], stops[right], stop - comparison.amount + lead)
    }
  }

  keeps_left and keeps_right
}

// A clause stays satisfied if its needs stay true, and its conditions stay false.
pub spec fn covers_clause(settings: [Setting], stops: [List<Value>], clause: Clause) -> Bool {
  (every need in clause.needs { covers(settings, stops, need) })
    and every condition in clause.conditions { covers(settings, stops, condition.negated()) }
}

// Each unbroken run of values that a setting may pass through starts at a stop, so rounding down
// never leaves the engineer's limits.
pub spec fn has_basics(setting: Setting, stops: [Value]) -> Bool {
  stops.has(setting.current) and stops.has(setting.desired) and every value: Value {
    if may_pass(setting, value) and not may_pass(setting, value - 1) { stops.has(value) }
  }
}

pub spec fn are_enough(problem: Problem, stops: [List<Value>]) -> Bool {
  stops.size == problem.settings.size
    and (every at, setting in problem.settings { has_basics(setting, stops[at]) })
    and every clause in problem.clauses {
      if clause.is_on { covers_clause(problem.settings, stops, clause) }
    }
}

// Gives up once a setting has more than `most` stops. Two settings that each have to stay ahead of
// the other can need every value in their ranges.
pub fn choose(problem: Problem, most: Size) -> Stops {
  claim result.values.size == problem.settings.size
  claim if result.is_complete { are_enough(problem, result.values) }
  claim result.is_complete or any stops in result.values { stops.size > most }

  var values = problem.settings.map(basics)
  loop {
    invariant every at, setting in problem.settings { has_basics(setting, values[at]) }

    gaps = all_gaps(problem, values)
    if gaps.is_empty() or values.any(stops => stops.size > most) {
      return Stops { values, is_complete: gaps.is_empty() }
    }

    for gap in gaps {
      add_stop(edit values[gap.setting], gap.value, problem.settings[gap.setting].desired)
    }
  }
}

// The stops for a single write to the setting `at`, while each of the others has one of its values
// in `held`. Nothing else moves, so one round of gaps is enough.
pub fn for_one_write(problem: Problem, held: [List<Value>], at: Size) -> List<Value> {
  require at < problem.settings.size == held.size

  setting = problem.settings[at]
  var stops = basics(setting)
  for gap in all_gaps(problem, held) {
    if gap.setting == at { add_stop(edit stops, gap.value, setting.desired) }
  }

  stops
}

fn basics(setting: Setting) -> List<Value> {
  claim has_basics(setting, result)

  var stops: List<Value> = [setting.desired]
  add_stop(edit stops, setting.current, setting.desired)
  lowest = setting.limits.lowest else setting.low
  if setting.can_detour_to(lowest) { add_stop(edit stops, lowest, setting.desired) }
  for option in setting.limits.unticked {
    if setting.can_detour_to(option + 1) { add_stop(edit stops, option + 1, setting.desired) }
  }

  stops
}

// Stops near the desired value come first, so that the search prefers a mild detour to a wild one.
fn add_stop(edit stops: List<Value>, value: Value, desired: Value) {
  claim stops.has(value) and every stop in old stops { stops.has(stop) }

  if stops.has(value) { return }
  stops.push(value)
  stops.sort_by(stop => (stop - desired).abs())
}

fn all_gaps(problem: Problem, stops: [List<Value>]) -> List<Gap> {
  require stops.size == problem.settings.size
  claim every clause in problem.clauses {
    if clause.is_on and result.is_empty() { covers_clause(problem.settings, stops, clause) }
  }

  var gaps = List<Gap>()
  for clause in problem.clauses {
    if clause.is_on { gaps += clause_gaps(problem.settings, stops, clause) }
  }

  gaps
}

fn clause_gaps(settings: [Setting], stops: [List<Value>], clause: Clause) -> List<Gap> {
  require stops.size == settings.size and clause.suits(settings)
  claim if result.is_empty() { covers_clause(settings, stops, clause) }

  var gaps = List<Gap>()
  for need in clause.needs { gaps += comparison_gaps(settings, stops, need) }
  for condition in clause.conditions {
    gaps += comparison_gaps(settings, stops, condition.negated())
  }

  gaps
}

fn comparison_gaps(settings: [Setting], stops: [List<Value>], comparison: Comparison) -> List<Gap> {
  require stops.size == settings.size and comparison.suits(settings)
  claim if result.is_empty() { covers(settings, stops, comparison) }

  var gaps = List<Gap>()
  if left_lead(comparison.relation) is some(lead) {
    bases: List<Value> = if comparison.other is some(right) { stops[right] } else { [0] }
    gaps += missing_floors(settings, stops, comparison.setting, bases, comparison.amount + lead)
  }

  if right_lead(comparison.relation) is some(lead) and comparison.other is some(right) {
    gaps += missing_floors(
      settings,
      stops,
      right,
      stops[comparison.setting],
      lead - comparison.amount,
    )
  }

  gaps
}

// The stops that the setting `at` lacks, if it has to stay `offset` above each of `bases`.
fn missing_floors(
  settings: [Setting],
  stops: [List<Value>],
  at: Size,
  bases: [Value],
  offset: Int,
) -> List<Gap> {
  require at < settings.size and at < stops.size
  claim if result.is_empty() {
    every base in bases { keeps_floor(settings[at], stops[at], base + offset) }
  }

  setting = settings[at]
  var gaps = List<Gap>()
  for base in bases {
    floor = base + offset
    if setting.can_detour_to(floor) and not stops[at].has(floor) {
      gaps.push(Gap { setting: at, value: floor })
    }
  }

  gaps
}
