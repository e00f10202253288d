// Problems that have no order, and whose ways out take a long search to find.

// The fan, with neither end of its band allowed to detour.
pub fn fixed_fan() -> Problem {
  var problem = fan()
  for edit setting in problem.settings { setting.may_detour = false }
  problem
}

// The same, with a change that needs the drive to stop as well.
pub fn running_fan() -> Problem {
  (drive, control) = (2, 3)
  var problem = fixed_fan()
  problem.settings.push(mode("Drive", ["Stopped", "Running"], running, running))
  problem.settings.push(mode("Control", ["V/f", "Vector"], 0, 1))
  problem.clauses.push(Clause { locked: control, needs: [to_value(drive, :equal, stopped)] })
  problem
}

// Four detours free this. With all ten allowed, it takes a deep search.
pub fn retune() -> Problem {
  (drive, control, bottom, target, top, overspeed) = (0, 1, 2, 3, 4, 5)
  (rated, limit, overcurrent, pwm) = (6, 7, 8, 9)
  is_stopped = to_value(drive, :equal, stopped)
  Problem {
    settings: [
      mode("Drive", ["Stopped", "Running"], running, running),
      mode("Control", ["V/f", "Sensorless", "Encoder"], 0, 2),
      speed("Min speed", 300, 1800),
      speed("Target speed", 900, 3200),
      speed("Max speed", 1500, 3600),
      Setting { ..speed("Overspeed trip", 1800, 4000), high: 7000 },
      amps("Rated current", 120, 60),
      amps("Current limit", 180, 90),
      Setting { ..amps("Overcurrent trip", 220, 120), high: 600 },
      Setting { name: "PWM kHz", kind: :number, low: 2, high: 20, current: 4, desired: 16 },
    ],
    clauses: [
      Clause {
        conditions: [to_value(drive, :equal, running)],
        needs: [to_setting(bottom, :at_most, target, 0)],
      },
      Clause { needs: [to_setting(target, :at_most, top, 0)] },
      Clause { needs: [to_setting(overspeed, :at_least, top, 200)] },
      Clause { needs: [to_setting(overspeed, :at_most, top, 1000)] },
      Clause { needs: [to_setting(rated, :at_most, limit, 0)] },
      Clause { needs: [to_setting(limit, :at_most, rated, 80)] },
      Clause { needs: [to_setting(overcurrent, :at_least, limit, 20)] },
      Clause { conditions: [to_value(pwm, :above, 8)], needs: [to_value(limit, :at_most, 100)] },
      Clause { conditions: [to_value(top, :above, 3000)], needs: [to_value(pwm, :at_least, 8)] },
      Clause { locked: control, needs: [is_stopped] },
      Clause { locked: pwm, needs: [is_stopped] },
      Clause { locked: rated, needs: [is_stopped] },
    ],
  }
}

// The band can be walked up in four writes, or moved in six by stopping. The walk needs values that
// a quick search never lists, since the speeds to skip have used up its limit.
pub fn skipping_band() -> Problem {
  (drive, target, start, end) = (0, 1, 2, 3)
  skips = List.filled_by(20, at => Clause { needs: [to_value(target, :unequal, 100 * (at + 1))] })
  Problem {
    settings: [
      detouring(mode("Drive", ["Stopped", "Running"], running, running)),
      detouring(speed("Target speed", 3000, 3000)),
      detouring(speed("Band start", 0, 400)),
      detouring(speed("Band end", 100, 500)),
    ],
    clauses: [
      Clause { needs: [to_setting(end, :at_least, start, 100)] },
      Clause {
        conditions: [to_value(drive, :equal, running)],
        needs: [to_setting(end, :at_most, start, 300)],
      },
      Clause { locked: drive, needs: [to_value(target, :equal, 0)] },
    ] + skips,
  }
}

// The conveyor, with two speeds that only have to differ. That makes every value of theirs worth
// trying, so the more that a search lists, the more trials it needs.
pub fn conveyor_with_skips() -> Problem {
  (first, second) = (6, 7)
  var problem = conveyor()
  problem.settings.push(detouring(speed("Skip speed 1", 1000, 1000)))
  problem.settings.push(detouring(speed("Skip speed 2", 2000, 2000)))
  problem.clauses.push(Clause { needs: [to_setting(second, :unequal, first, 0)] })
  problem
}
