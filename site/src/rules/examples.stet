// Problems to start from, which between them show each kind of answer.
import ./clauses { Clause }
import ./problem { Problem }
import ./shorthand { always, amps, detouring, lock, mode, speed, versus, versus_value, when }

pub table Example | title: Str          | summary: Str {
  conveyor        | "Conveyor retune"   | "Has to slow, stop and restart on the way"
  hoist           | "Hoist brake"       | "Three changes wait for one another"
  pump            | "Pump speed window" | "Two limits climb in turns"
  fan             | "Fan skip band"     | "Too fine for a standard search"
}

pub fn Example.problem(self) -> Problem {
  match self {
    :conveyor => conveyor()
    :hoist => hoist()
    :pump => pump()
    :fan => fan()
  }
}

const stopped = 0
const running = 1

fn conveyor() -> Problem {
  (drive, commutation, target, top, peak, rated) = (0, 1, 2, 3, 4, 5)
  (six_step, vector) = (0, 1)
  is_fast = versus_value(top, :above, 4000)
  Problem {
    settings: [
      detouring(mode("Drive", ["Stopped", "Running"], running, running)),
      mode("Commutation", ["Six-step", "Vector"], six_step, vector),
      detouring(speed("Target speed", 1500, 4200)),
      speed("Max speed", 3000, 5000),
      amps("Peak current", 200, 100),
      amps("Rated current", 120, 75),
    ],
    clauses: [
      always(versus(target, :at_most, top, plus: -200)),
      always(versus(rated, :at_most, peak)),
      when(is_fast, versus_value(peak, :at_most, 120)),
      when(is_fast, versus_value(commutation, :equal, vector)),
      lock(commutation, versus_value(drive, :equal, stopped)),
      lock(drive, versus_value(target, :at_most, 300)),
    ],
  }
}

fn hoist() -> Problem {
  (drive, brake, holding, target, peak) = (0, 1, 2, 3, 4)
  (engaged, released) = (0, 1)
  Problem {
    settings: [
      mode("Drive", ["Stopped", "Running"], stopped, running),
      mode("Brake", ["Engaged", "Released"], engaged, released),
      amps("Hold current", 0, 45),
      speed("Target speed", 600, 600),
      amps("Peak current", 80, 140),
    ],
    clauses: [
      lock(brake, versus_value(holding, :at_least, 30)),
      when(versus_value(drive, :equal, stopped), versus_value(holding, :at_most, 10)),
      Clause {
        conditions: [versus_value(drive, :equal, running)],
        needs: [versus_value(brake, :equal, released), versus_value(target, :equal, 0)],
      },
      always(versus(holding, :at_most, peak)),
    ],
  }
}

fn pump() -> Problem {
  (bottom, top, target) = (0, 1, 2)
  Problem {
    settings: [
      detouring(speed("Min speed", 600, 3000)),
      detouring(speed("Max speed", 1400, 3800)),
      detouring(speed("Target speed", 1000, 3400)),
    ],
    clauses: [
      always(versus(target, :at_least, bottom)),
      always(versus(target, :at_most, top)),
      always(versus(top, :at_most, bottom, plus: 1200)),
    ],
  }
}

fn fan() -> Problem {
  (start, end) = (0, 1)
  Problem {
    settings: [
      detouring(speed("Band start", 2400, 4500)),
      detouring(speed("Band end", 2460, 4560)),
    ],
    clauses: [always(versus(end, :above, start)), always(versus(end, :at_most, start, plus: 72))],
  }
}
