// Short ways to write out a problem, for the examples and the tests.
import ./clauses { Clause, Comparison, Relation }
import ./settings { Setting, Value }

pub fn speed(name: Str, current: Value, desired: Value) -> Setting {
  Setting { name, kind: :speed, low: 0, high: 6000, current, desired }
}

// The values are in tenths of an amp.
pub fn amps(name: Str, current: Value, desired: Value) -> Setting {
  Setting { name, kind: :current, low: 0, high: 400, current, desired }
}

pub fn mode(name: Str, options: [Text], current: Value, desired: Value) -> Setting {
  Setting { name, kind: :mode, options, low: 0, high: options.size - 1, current, desired }
}

pub fn detouring(setting: Setting) -> Setting { Setting { ..setting, may_detour: true } }

pub fn versus(setting: Size, relation: Relation, other: Size, plus: Value = 0) -> Comparison {
  Comparison { setting, relation, other, amount: plus }
}

pub fn versus_value(setting: Size, relation: Relation, amount: Value) -> Comparison {
  Comparison { setting, relation, amount }
}

pub fn always(need: Comparison) -> Clause { Clause { needs: [need] } }

pub fn when(condition: Comparison, need: Comparison) -> Clause {
  Clause { conditions: [condition], needs: [need] }
}

pub fn lock(locked: Size, need: Comparison) -> Clause { Clause { locked, needs: [need] } }
