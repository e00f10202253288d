// Small settings and clauses for the tests of the rules.
import ./clauses { Clause, Comparison, Relation }
import ./problem { Problem }
import ./settings { Setting, Value, max_value }

// A number from 0 to 100.
pub fn dial(name: Str, current: Value, desired: Value, may_detour: Bool = false) -> Setting {
  Setting { name, kind: :number, low: 0, high: 100, current, desired, may_detour }
}

pub fn versus(setting: Size, relation: Relation, other: Size, plus: Value = 0) -> Comparison {
  Comparison { setting, relation, other, amount: plus }
}

pub fn versus_value(setting: Size, relation: Relation, amount: Value) -> Comparison {
  Comparison { setting, relation, amount }
}

pub fn always(need: Comparison) -> Clause { Clause { needs: [need] } }

pub fn lock(locked: Size, need: Comparison) -> Clause { Clause { locked, needs: [need] } }

// Two currents that have to come down in turns, which they could if the drive might stop.
pub fn my_work() -> Problem {
  (drive, rated, limit) = (0, 1, 2)
  amps = Setting { ..dial("", 0, 0, may_detour: true), kind: :current, high: 400 }
  Problem {
    settings: [
      Setting { ..dial("Drive", 1, 1), kind: :mode, options: ["Stopped", "Running"], high: 1 },
      Setting { ..amps, name: "Rated current", current: 120, desired: 60 },
      Setting { ..amps, name: "Current limit", current: 180, desired: 90 },
    ],
    clauses: [
      always(versus(rated, :at_most, limit)),
      always(versus(limit, :at_most, rated, plus: 80)),
      lock(rated, versus_value(drive, :equal, 0)),
    ],
  }
}

pub fn mode(name: Str, options: [Text], current: Value, desired: Value) -> Setting {
  Setting { name, kind: :mode, options, low: 0, high: options.size - 1, current, desired }
}

// A speed that has to come down for a moment, and whose range goes to full speed in reverse.
pub fn reversible() -> Problem {
  speed = dial("Target speed", 0, 0, may_detour: true)
  Problem {
    settings: [
      Setting { ..speed, kind: :speed, low: -6000, high: 6000, current: 1500, desired: 1500 },
      mode("Commutation", ["Six-step", "Vector"], 0, 1),
    ],
    clauses: [lock(1, versus_value(0, :at_most, 300))],
  }
}

// The same with a drive, which can stop at any speed but stands by only at a low one.
pub fn reversible_with_drive() -> Problem {
  (target, commutation, drive, standby, running) = (0, 1, 2, 1, 2)
  options: List<Text> = ["Stopped", "Standby", "Running"]
  Problem {
    settings: reversible().settings
      + [Setting { ..mode("Drive", options, running, running), may_detour: true }],
    clauses: [
      lock(commutation, versus_value(drive, :unequal, running)),
      Clause {
        conditions: [versus_value(drive, :equal, standby)],
        needs: [versus_value(target, :at_most, 300)],
      },
    ],
  }
}

// Two speeds that have to come down, and to be within 10 rpm of each other when they have.
pub fn leapfrog(reach: Value) -> Problem {
  (target, commutation, trim) = (0, 1, 2)
  var problem = reversible()
  problem.settings[target] = Setting { ..problem.settings[target], low: -reach, high: reach }
  problem.settings.push(Setting { ..problem.settings[target], name: "Trim speed" })
  problem.clauses += [
    lock(commutation, versus(trim, :at_most, target, plus: 10)),
    lock(commutation, versus(target, :at_most, trim, plus: 10)),
  ]
  problem
}

// A drive that has to stop for one change, and needn't for two others.
pub fn restart() -> Problem {
  (drive, commutation, rated, peak) = (0, 1, 2, 3)
  amps = Setting { ..dial("", 0, 0), kind: :current, high: 400 }
  Problem {
    settings: [
      Setting { ..mode("Drive", ["Stopped", "Running"], 1, 1), may_detour: true },
      mode("Commutation", ["Six-step", "Vector"], 0, 1),
      Setting { ..amps, name: "Rated current", current: 120, desired: 75 },
      Setting { ..amps, name: "Peak current", current: 200, desired: 100 },
    ],
    clauses: [
      lock(commutation, versus_value(drive, :equal, 0)),
      always(versus(rated, :at_most, peak)),
    ],
  }
}

// Two speeds that have to come down, and to be equal when they have.
pub fn gantry() -> Problem {
  (left, commutation, right) = (0, 1, 2)
  var problem = reversible()
  problem.settings[left].name = "Left speed"
  problem.settings.push(Setting { ..problem.settings[left], name: "Right speed" })
  problem.clauses.push(lock(commutation, versus(right, :equal, left)))
  problem
}

// The gantry, where the speeds could come nearer if they differed. They never can, but it takes a
// trial for each value in their vast ranges to find that out.
pub fn knotted_gantry() -> Problem {
  (left, right) = (0, 2)
  var problem = gantry()
  for at in [left, right] { problem.settings[at].low = -max_value }
  problem.clauses[0].needs = [
    versus_value(left, :at_most, -1_000_000),
    versus(left, :unequal, right),
  ]
  problem
}
