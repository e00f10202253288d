// Why the writes that are left can't be made, at the closest that a search came.
import ./controller { objections_to, written }
import ./problem { Problem }
import ./settings { Value }
import ./stops

// A setting that's caught up in an impasse. One with no `wanted` value is only in the way.
pub data Party { setting: Size, held: Value, wanted: Value? = none, rejected_by: List<Size> = [] }

// One party's write is rejected by clauses that name another. Both are positions among the parties.
pub data Wait { from: Size, on: Size, clauses: List<Size> }

pub data Impasse { parties: List<Party>, waits: List<Wait> }

pub fn Impasse.at(problem: Problem, values: [Value], most_stops: Size) -> Impasse {
  require values.size == problem.settings.size

  choices = stops.choose(problem, most_stops).values
  var parties = problem.changes_left(values)
    .map(at => wanting(problem, values, at, problem.settings[at].desired))

  // Each party brings in the settings that are in its way, which may bring in more.
  var next = 0
  while parties.get(next) is some(party) {
    waiting = copy party
    for clause in waiting.rejected_by {
      for other in problem.clauses[clause].mentions() {
        if parties.any(known => known.setting == other) { continue }
        helpful = choices[other]
          .filter(value => problem.settings[other].allows(value))
          .filter(value => would_help(problem, written(values, other, value), waiting, clause))
        parties.push(in_the_way(problem, values, other, helpful))
      }
    }

    next += 1
  }

  Impasse { waits: waits_among(problem, parties), parties }
}

fn wanting(problem: Problem, values: [Value], setting: Size, wanted: Value) -> Party {
  rejected_by = objections_to(problem, values, setting, wanted)
  Party { setting, held: values[setting], wanted, rejected_by }
}

// Whether a clause would stop rejecting a party's write, if the configuration were `values`.
fn would_help(problem: Problem, values: [Value], party: Party, clause: Size) -> Bool {
  party.wanted is some(wanted)
    and not wanting(problem, values, party.setting, wanted).rejected_by.has(clause)
}

// A setting that's at its desired value is itself waiting if every helpful detour is rejected.
fn in_the_way(problem: Problem, values: [Value], setting: Size, helpful: [Value]) -> Party {
  detours = helpful.map(value => wanting(problem, values, setting, value))
  if detours.first() is some(mildest) and detours.all(detour => not detour.rejected_by.is_empty()) {
    return mildest
  }

  Party { setting, held: values[setting] }
}

fn waits_among(problem: Problem, parties: [Party]) -> List<Wait> {
  var waits = List<Wait>()
  for from, party in parties {
    for on, other in parties {
      clauses = party.rejected_by.filter(at => problem.clauses[at].mentions().has(other.setting))
      if from != on and not clauses.is_empty() { waits.push(Wait { from, on, clauses }) }
    }
  }

  waits
}

// Whether one party waits for another, directly or through others.
pub fn Impasse.waits_for(self, from: Size, on: Size) -> Bool {
  var found = Set<Size>(), open: List<Size> = [from]
  while open.pop() is some(party) {
    for wait in @waits {
      if wait.from == party and not found.has(wait.on) {
        found.add(wait.on)
        open.push(wait.on)
      }
    }
  }

  found.has(on)
}

// The settings that wait for a party.
pub fn Impasse.held_up_by(self, on: Size) -> List<Size> {
  var waiting = List<Size>()
  for at, party in @parties {
    if @waits_for(at, on) { waiting.push(party.setting) }
  }

  waiting
}

// Each group of settings that all wait for one another.
pub fn Impasse.circles(self) -> List<List<Size>> {
  var circles = List<List<Size>>()
  for first in 0..@parties.size {
    var circle = List<Size>()
    for at, party in @parties {
      if @waits_for(first, at) and @waits_for(at, first) { circle.push(party.setting) }
    }

    if not circle.is_empty() and not circles.has(circle) { circles.push(circle) }
  }

  circles
}
