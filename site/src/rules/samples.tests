// Sample problems for the tests: first those that have an order, and then those that have none.
import ./examples { Example }
import ./problem { Problem }
import ./settings { Setting, Value, max_value }
import ./shorthand { always, amps, detouring, lock, mode, speed, versus, versus_value, when }

const stopped = 0
const running = 1

// A number from 0 to 100.
pub fn dial(name: Str, current: Value, desired: Value, may_detour: Bool = false) -> Setting {
  Setting { name, kind: :number, low: 0, high: 100, current, desired, may_detour }
}

// A speed that has to come down for a moment, and whose range goes to full speed in reverse.
pub fn reversible() -> Problem {
  Problem {
    settings: [
      Setting { ..detouring(speed("Target speed", 1500, 1500)), low: -6000 },
      mode("Commutation", ["Six-step", "Vector"], 0, 1),
    ],
    clauses: [lock(1, versus_value(0, :at_most, 300))],
  }
}

// The same with a drive, which can stop at any speed but stands by only at a low one.
pub fn reversible_with_drive() -> Problem {
  (target, commutation, drive) = (0, 1, 2)
  (standby, driving) = (1, 2)
  Problem {
    settings: reversible().settings
      + [detouring(mode("Drive", ["Stopped", "Standby", "Running"], driving, driving))],
    clauses: [
      lock(commutation, versus_value(drive, :unequal, driving)),
      when(versus_value(drive, :equal, standby), versus_value(target, :at_most, 300)),
    ],
  }
}

// Two speeds that have to come down, and to be within 10 rpm of each other when they have.
pub fn leapfrog(reach: Value) -> Problem {
  (target, commutation, trim) = (0, 1, 2)
  var problem = reversible()
  problem.settings[target] = Setting { ..problem.settings[target], low: -reach, high: reach }
  problem.settings.push(Setting { ..problem.settings[target], name: "Trim speed" })
  problem.clauses += [
    lock(commutation, versus(trim, :at_most, target, plus: 10)),
    lock(commutation, versus(target, :at_most, trim, plus: 10)),
  ]
  problem
}

// A drive that has to stop for one change, and needn't for two others.
pub fn restart() -> Problem {
  (drive, commutation, rated, peak) = (0, 1, 2, 3)
  Problem {
    settings: [
      detouring(mode("Drive", ["Stopped", "Running"], running, running)),
      mode("Commutation", ["Six-step", "Vector"], 0, 1),
      amps("Rated current", 120, 75),
      amps("Peak current", 200, 100),
    ],
    clauses: [
      lock(commutation, versus_value(drive, :equal, stopped)),
      always(versus(rated, :at_most, peak)),
    ],
  }
}

// Two speeds that have to come down, and to be equal when they have.
pub fn gantry() -> Problem {
  (left, commutation, right) = (0, 1, 2)
  var problem = reversible()
  problem.settings[left].name = "Left speed"
  problem.settings.push(Setting { ..problem.settings[left], name: "Right speed" })
  problem.clauses.push(lock(commutation, versus(right, :equal, left)))
  problem
}

// The gantry, where the speeds could come nearer if they differed. They never can, but it takes a
// trial for each value in their vast ranges to find that out.
pub fn knotted_gantry() -> Problem {
  (left, right) = (0, 2)
  var problem = gantry()
  for at in [left, right] { problem.settings[at].low = -max_value }
  problem.clauses[0].needs = [
    versus_value(left, :at_most, -1_000_000),
    versus(left, :unequal, right),
  ]
  problem
}

// The band can be walked up in four writes, or moved in six by stopping. The walk needs values that
// a quick search never lists, since the speeds to skip have used up its limit.
pub fn skipping_band() -> Problem {
  (drive, target, start, end) = (0, 1, 2, 3)
  skips = List.filled_by(20, at => always(versus_value(target, :unequal, 100 * (at + 1))))
  Problem {
    settings: [
      detouring(mode("Drive", ["Stopped", "Running"], running, running)),
      detouring(speed("Target speed", 3000, 3000)),
      detouring(speed("Band start", 0, 400)),
      detouring(speed("Band end", 100, 500)),
    ],
    clauses: [
      always(versus(end, :at_least, start, plus: 100)),
      when(versus_value(drive, :equal, running), versus(end, :at_most, start, plus: 300)),
      lock(drive, versus_value(target, :equal, 0)),
    ] + skips,
  }
}

// The conveyor, with two speeds that only have to differ. That makes every value of theirs worth
// trying, so the more that a search lists, the more trials it needs.
pub fn conveyor_with_skips() -> Problem {
  (first, second) = (6, 7)
  var problem = Example.conveyor.problem()
  problem.settings.push(detouring(speed("Skip speed 1", 1000, 1000)))
  problem.settings.push(detouring(speed("Skip speed 2", 2000, 2000)))
  problem.clauses.push(always(versus(second, :unequal, first)))
  problem
}

// The rest have no order.

// Two currents that have to come down in turns, which they could if the drive might stop.
pub fn my_work() -> Problem {
  (drive, rated, limit) = (0, 1, 2)
  Problem {
    settings: [
      mode("Drive", ["Stopped", "Running"], running, running),
      detouring(amps("Rated current", 120, 60)),
      detouring(amps("Current limit", 180, 90)),
    ],
    clauses: [
      always(versus(rated, :at_most, limit)),
      always(versus(limit, :at_most, rated, plus: 80)),
      lock(rated, versus_value(drive, :equal, stopped)),
    ],
  }
}

// The fan, with neither end of its band allowed to detour. Its way out takes a long search to find.
pub fn fixed_fan() -> Problem {
  var problem = Example.fan.problem()
  for edit setting in problem.settings { setting.may_detour = false }
  problem
}

// The same, with a change that needs the drive to stop as well.
pub fn running_fan() -> Problem {
  (drive, control) = (2, 3)
  var problem = fixed_fan()
  problem.settings.push(mode("Drive", ["Stopped", "Running"], running, running))
  problem.settings.push(mode("Control", ["V/f", "Vector"], 0, 1))
  problem.clauses.push(lock(control, versus_value(drive, :equal, stopped)))
  problem
}

// Four detours free this. With all ten allowed, it takes a deep search.
pub fn retune() -> Problem {
  (drive, control, bottom, target, top, overspeed) = (0, 1, 2, 3, 4, 5)
  (rated, limit, overcurrent, pwm) = (6, 7, 8, 9)
  is_stopped = versus_value(drive, :equal, stopped)
  Problem {
    settings: [
      mode("Drive", ["Stopped", "Running"], running, running),
      mode("Control", ["V/f", "Sensorless", "Encoder"], 0, 2),
      speed("Min speed", 300, 1800),
      speed("Target speed", 900, 3200),
      speed("Max speed", 1500, 3600),
      Setting { ..speed("Overspeed trip", 1800, 4000), high: 7000 },
      amps("Rated current", 120, 60),
      amps("Current limit", 180, 90),
      Setting { ..amps("Overcurrent trip", 220, 120), high: 600 },
      Setting { name: "PWM kHz", kind: :number, low: 2, high: 20, current: 4, desired: 16 },
    ],
    clauses: [
      when(versus_value(drive, :equal, running), versus(bottom, :at_most, target)),
      always(versus(target, :at_most, top)),
      always(versus(overspeed, :at_least, top, plus: 200)),
      always(versus(overspeed, :at_most, top, plus: 1000)),
      always(versus(rated, :at_most, limit)),
      always(versus(limit, :at_most, rated, plus: 80)),
      always(versus(overcurrent, :at_least, limit, plus: 20)),
      when(versus_value(pwm, :above, 8), versus_value(limit, :at_most, 100)),
      when(versus_value(top, :above, 3000), versus_value(pwm, :at_least, 8)),
      lock(control, is_stopped),
      lock(pwm, is_stopped),
      lock(rated, is_stopped),
    ],
  }
}
