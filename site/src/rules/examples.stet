// Problems to start from, which between them show each kind of answer.
import ./clauses { Clause, Comparison, Relation }
import ./problem { Problem }
import ./settings { Setting, Value }

pub table Example | title: Str          | summary: Str {
  conveyor        | "Conveyor retune"   | "Has to slow, stop and restart on the way"
  hoist           | "Hoist brake"       | "Three changes wait for one another"
  pump            | "Pump speed window" | "Two limits climb in turns"
  fan             | "Fan skip band"     | "Too fine for a standard search"
}

pub fn Example.problem(self) -> Problem {
  match self {
    :conveyor => conveyor()
    :hoist => hoist()
    :pump => pump()
    :fan => fan()
  }
}

// Whether opening one problem in place of another would lose anything that she has entered.
pub fn would_lose_work(present: Problem, opened: Problem) -> Bool {
  not present.settings.is_empty()
    and present != opened
    and not Example.all.any(example => example.problem() == present)
}

const stopped = 0
const running = 1

fn conveyor() -> Problem {
  (drive, commutation, target, top, peak, rated) = (0, 1, 2, 3, 4, 5)
  (six_step, vector) = (0, 1)
  is_fast = to_value(top, :above, 4000)
  Problem {
    settings: [
      detouring(mode("Drive", ["Stopped", "Running"], running, running)),
      mode("Commutation", ["Six-step", "Vector"], six_step, vector),
      detouring(speed("Target speed", 1500, 4200)),
      speed("Max speed", 3000, 5000),
      amps("Peak current", 200, 100),
      amps("Rated current", 120, 75),
    ],
    clauses: [
      Clause { needs: [to_setting(target, :at_most, top, -200)] },
      Clause { needs: [to_setting(rated, :at_most, peak, 0)] },
      Clause { conditions: [is_fast], needs: [to_value(peak, :at_most, 120)] },
      Clause { conditions: [is_fast], needs: [to_value(commutation, :equal, vector)] },
      Clause { locked: commutation, needs: [to_value(drive, :equal, stopped)] },
      Clause { locked: drive, needs: [to_value(target, :at_most, 300)] },
    ],
  }
}

fn hoist() -> Problem {
  (drive, brake, holding, target, peak) = (0, 1, 2, 3, 4)
  (engaged, released) = (0, 1)
  Problem {
    settings: [
      mode("Drive", ["Stopped", "Running"], stopped, running),
      mode("Brake", ["Engaged", "Released"], engaged, released),
      amps("Hold current", 0, 45),
      speed("Target speed", 600, 600),
      amps("Peak current", 80, 140),
    ],
    clauses: [
      Clause { locked: brake, needs: [to_value(holding, :at_least, 30)] },
      Clause {
        conditions: [to_value(drive, :equal, stopped)],
        needs: [to_value(holding, :at_most, 10)],
      },
      Clause {
        conditions: [to_value(drive, :equal, running)],
        needs: [to_value(brake, :equal, released), to_value(target, :equal, 0)],
      },
      Clause { needs: [to_setting(holding, :at_most, peak, 0)] },
    ],
  }
}

fn pump() -> Problem {
  (bottom, top, target) = (0, 1, 2)
  Problem {
    settings: [
      detouring(speed("Min speed", 600, 3000)),
      detouring(speed("Max speed", 1400, 3800)),
      detouring(speed("Target speed", 1000, 3400)),
    ],
    clauses: [
      Clause { needs: [to_setting(target, :at_least, bottom, 0)] },
      Clause { needs: [to_setting(target, :at_most, top, 0)] },
      Clause { needs: [to_setting(top, :at_most, bottom, 1200)] },
    ],
  }
}

fn fan() -> Problem {
  (start, end) = (0, 1)
  Problem {
    settings: [
      detouring(speed("Band start", 2400, 4500)),
      detouring(speed("Band end", 2460, 4560)),
    ],
    clauses: [
      Clause { needs: [to_setting(end, :above, start, 0)] },
      Clause { needs: [to_setting(end, :at_most, start, 72)] },
    ],
  }
}

fn speed(name: Str, current: Value, desired: Value) -> Setting {
  Setting { name, kind: :speed, low: 0, high: 6000, current, desired }
}

// The values are in tenths of an amp.
fn amps(name: Str, current: Value, desired: Value) -> Setting {
  Setting { name, kind: :current, low: 0, high: 400, current, desired }
}

fn mode(name: Str, options: [Text], current: Value, desired: Value) -> Setting {
  Setting { name, kind: :mode, options, low: 0, high: options.size - 1, current, desired }
}

fn detouring(setting: Setting) -> Setting { Setting { ..setting, may_detour: true } }

fn to_value(setting: Size, relation: Relation, amount: Value) -> Comparison {
  Comparison { setting, relation, amount }
}

fn to_setting(setting: Size, relation: Relation, other: Size, amount: Value) -> Comparison {
  Comparison { setting, relation, other, amount }
}
