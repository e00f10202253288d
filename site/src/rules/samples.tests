// Small settings and clauses for the tests of the rules.
import ./clauses { Clause, Comparison, Relation }
import ./settings { Setting, Value }

// A number from 0 to 100.
pub fn dial(name: Str, current: Value, desired: Value, may_detour: Bool = false) -> Setting {
  Setting { name, kind: :number, low: 0, high: 100, current, desired, may_detour }
}

pub fn versus(setting: Size, relation: Relation, other: Size, plus: Value = 0) -> Comparison {
  Comparison { setting, relation, other, amount: plus }
}

pub fn versus_value(setting: Size, relation: Relation, amount: Value) -> Comparison {
  Comparison { setting, relation, amount }
}

pub fn always(need: Comparison) -> Clause { Clause { needs: [need] } }

pub fn lock(locked: Size, need: Comparison) -> Clause { Clause { locked, needs: [need] } }
