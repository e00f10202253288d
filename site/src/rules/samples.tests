// Small settings and clauses for the tests of the rules.
import ./clauses { Clause, Comparison, Relation }
import ./problem { Problem }
import ./settings { Setting, Value }

// A number from 0 to 100.
pub fn dial(name: Str, current: Value, desired: Value, may_detour: Bool = false) -> Setting {
  Setting { name, kind: :number, low: 0, high: 100, current, desired, may_detour }
}

pub fn versus(setting: Size, relation: Relation, other: Size, plus: Value = 0) -> Comparison {
  Comparison { setting, relation, other, amount: plus }
}

pub fn versus_value(setting: Size, relation: Relation, amount: Value) -> Comparison {
  Comparison { setting, relation, amount }
}

pub fn always(need: Comparison) -> Clause { Clause { needs: [need] } }

pub fn lock(locked: Size, need: Comparison) -> Clause { Clause { locked, needs: [need] } }

// Generated problems have three settings from -2 to 5, so that a test can try every value.
type Small = Int where -2 <= it <= 5
type Which = Int where 0 <= it <= 2
type Offset = Int where -3 <= it <= 3
data SmallSetting { current: Small, desired: Small, low: Small, high: Small, is_fixed: Bool }
data SmallComparison { setting: Which, relation: Relation, other: Which, amount: Offset }

data SmallClause {
  condition: SmallComparison?,
  locked: Which?,
  need: SmallComparison,
  or_else: SmallComparison?,
}

pub data SmallProblem { settings: [SmallSetting; 3], clauses: List<SmallClause> }

fn SmallComparison.built(self) -> Comparison {
  if @other == @setting {
    versus_value(@setting, @relation, @amount)
  } else {
    versus(@setting, @relation, @other, plus: @amount)
  }
}

// Leaves out the clauses that the current or the desired values break, which would settle most
// problems at once.
pub fn SmallProblem.built(self) -> Problem {
  settings = @settings.map(it => Setting {
    name: "dial",
    kind: :number,
    low: min(it.low, min(it.current, it.desired)),
    high: max(it.high, max(it.current, it.desired)),
    current: it.current,
    desired: it.desired,
    may_detour: not it.is_fixed,
  })

  ends = Problem { settings }
  clauses = @clauses.map(it => Clause {
    conditions: [it.condition].filter_map(each => each?.built()),
    locked: it.locked.map(at => Size(at)),
    needs: [some(it.need), it.or_else].filter_map(each => each?.built()),
  })

  Problem {
    settings,
    clauses: clauses.filter(
      it => it.locked is not none or (it.holds(ends.current()) and it.holds(ends.desired()))
    ),
  }
}
