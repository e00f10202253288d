// Why the writes that are left can't be made, at the closest that a search came.
import ./arrows { Arrows, leads_on, leads_to, leads_within, stays_inside }
import ./controller { objections_to, written }
import ./meaning { is_allowed }
import ./meaning/rejections { are_objections, is_named }
import ./problem { Problem }
import ./settings { Value }
import ./stops

// A setting that's caught up in an impasse. One with no `wanted` value is only in the way. It
// `can_make_way` if the controller would accept a detour that lifts a clause from another's write.
pub data Party {
  setting: Size,
  held: Value,
  wanted: Value? = none,
  rejected_by: List<Size> = [],
  can_make_way: Bool = false,
}

// One party's write is rejected by clauses that name another. Both are positions among the parties.
pub data Wait { from: Size, on: Size, clauses: List<Size> }

pub data Impasse { parties: List<Party>, waits: List<Wait> }

// Whether all that's said of a party is true. A change that's left is shown with its desired value,
// and a detour is only shown if it's allowed and rejected.
spec fn is_told_truly(party: Party, problem: Problem, values: [Value]) -> Bool {
  setting = problem.settings.get(party.setting) else return false
  if values.get(party.setting) != party.held { return false }
  wanted = party.wanted else return party.held == setting.desired and party.rejected_by.is_empty()
  are_objections(party.rejected_by, problem, values, party.setting, wanted)
    and is_allowed(setting, wanted)
    and if party.held == setting.desired {
      not party.rejected_by.is_empty()
    } else {
      wanted == setting.desired
    }
}

// Whether a setting is named by a clause that rejects a party's write.
spec fn is_blamed(setting: Int, party: Party, problem: Problem) -> Bool {
  any at in party.rejected_by {
    at < problem.clauses.size and is_named(setting, problem.clauses[at])
  }
}

spec fn is_party(setting: Int, parties: [Party]) -> Bool {
  any party in parties { party.setting == setting }
}

spec fn has_every_change(parties: [Party], problem: Problem, values: [Value]) -> Bool {
  every at, setting in problem.settings {
    if values.get(at) != setting.desired { is_party(at, parties) }
  }
}

// Nobody is shown twice, and nobody is shown who neither has a change left nor is blamed.
spec fn all_belong(parties: [Party], problem: Problem, values: [Value]) -> Bool {
  every at, party in parties {
    is_told_truly(party, problem, values)
      and (every earlier in 0..at { parties[earlier].setting != party.setting })
      and (party.held != problem.settings[party.setting].desired
        or any earlier in 0..at { is_blamed(party.setting, parties[earlier], problem) })
  }
}

spec fn starts_with(parties: [Party], first: [Party]) -> Bool {
  parties.size >= first.size and every at, party in first { parties[at] == party }
}

// Whether a wait is labeled with exactly the clauses that reject one party and name the other.
spec fn is_true_wait(wait: Wait, problem: Problem, parties: [Party]) -> Bool {
  wait.from < parties.size
    and wait.on < parties.size
    and wait.from != wait.on
    and not wait.clauses.is_empty()
    and every at: Size {
      wait.clauses.has(at)
        == (parties[wait.from].rejected_by.has(at)
          and at < problem.clauses.size
          and is_named(parties[wait.on].setting, problem.clauses[at]))
    }
}

spec fn are_the_waits(waits: [Wait], problem: Problem, parties: [Party]) -> Bool {
  (every wait in waits { is_true_wait(wait, problem, parties) }) and every from, party in parties {
    every on, other in parties {
      if from != on and is_blamed(other.setting, party, problem) {
        any wait in waits { wait.from == from and wait.on == on }
      }
    }
  }
}

pub fn Impasse.at(problem: Problem, values: [Value]) -> Impasse {
  require values.size == problem.settings.size
  claim all_belong(result.parties, problem, values)
  claim are_the_waits(result.waits, problem, result.parties)

  // Nobody is left out who has a change left, or who is blamed.
  claim has_every_change(result.parties, problem, values)
  claim every party in result.parties {
    every at: Size {
      if is_blamed(at, party, problem) { is_party(at, result.parties) }
    }
  }

  var parties = problem.changes_left(values)
    .map(at => wanting(problem, values, at, problem.settings[at].desired))

  // Each party brings in the settings that can't get out of its way, which may bring in more.
  var next = 0
  while next < parties.size {
    invariant 0 <= next <= parties.size and all_belong(parties, problem, values)
    invariant has_every_change(parties, problem, values)

    clauses = copy parties[next].rejected_by
    for clause in clauses { bring_in(edit parties, problem, values, next, clause) }
    next += 1
  }

  // Only now is it known that the others which are named aren't waiting themselves.
  add_bystanders(edit parties, problem, values)
  Impasse { waits: waits_among(problem, parties), parties }
}

// Adds the settings that would have to move for a clause to let the party at `blocked` through, and
// can't.
fn bring_in(
  edit parties: List<Party>,
  problem: Problem,
  values: [Value],
  blocked: Size,
  clause: Size,
) {
  proved require values.size == problem.settings.size and all_belong(parties, problem, values)
  proved require blocked < parties.size and parties[blocked].rejected_by.has(clause)
  proved require has_every_change(parties, problem, values)
  claim all_belong(parties, problem, values) and starts_with(parties, old parties)

  for other in problem.clauses[clause].mentions() {
    if parties.any(known => known.setting == other) { continue }
    helpful = helpful_detours(problem, values, other, parties[blocked], clause)
    if stuck(problem, values, other, helpful) is some(party) { parties.push(party) }
  }
}

// Adds the rest of the settings that are named by a clause which rejects a party's write.
fn add_bystanders(edit parties: List<Party>, problem: Problem, values: [Value]) {
  proved require values.size == problem.settings.size and all_belong(parties, problem, values)
  proved require has_every_change(parties, problem, values)
  claim all_belong(parties, problem, values) and starts_with(parties, old parties)
  claim every party in parties {
    every at: Size {
      if is_blamed(at, party, problem) { is_party(at, parties) }
    }
  }

  for setting, held in values {
    invariant all_belong(parties, problem, values) and starts_with(parties, old parties)
    invariant every party in parties {
      every at: Size {
        if at < setting and is_blamed(at, party, problem) { is_party(at, parties) }
      }
    }

    if parties.any(known => known.setting == setting) { continue }
    if parties.any(party => not naming(problem, party, setting).is_empty()) {
      prove any earlier in 0..parties.size { is_blamed(setting, parties[earlier], problem) }
      can_make_way = parties.any(party => makes_way(problem, values, setting, party))
      parties.push(Party { setting, held, can_make_way })
    }
  }
}

fn makes_way(problem: Problem, values: [Value], setting: Size, blocked: Party) -> Bool {
  naming(problem, blocked, setting)
    .flat_map(clause => helpful_detours(problem, values, setting, blocked, clause))
    .any(value => objections_to(problem, values, setting, value).is_empty())
}

// The clauses that reject a party's write and name a setting.
fn naming(problem: Problem, party: Party, setting: Size) -> List<Size> {
  claim result.is_empty() == not is_blamed(setting, party, problem)
  claim every at: Size {
    result.has(at)
      == (party.rejected_by.has(at)
        and at < problem.clauses.size
        and is_named(setting, problem.clauses[at]))
  }

  party.rejected_by.filter(at => problem.clauses[at].mentions().has(setting))
}

fn wanting(problem: Problem, values: [Value], setting: Size, wanted: Value) -> Party {
  rejected_by = objections_to(problem, values, setting, wanted)
  Party { setting, held: values[setting], wanted, rejected_by }
}

// The allowed values of a setting at which a clause would stop rejecting the write of `blocked`.
fn helpful_detours(
  problem: Problem,
  values: [Value],
  setting: Size,
  blocked: Party,
  clause: Size,
) -> List<Value> {
  require setting < values.size == problem.settings.size
  claim every value in result { is_allowed(problem.settings[setting], value) }

  wanted = blocked.wanted else return []
  var held: List<List<Value>> = values.map(value => [value])
  held[blocked.setting].push(wanted)
  stops.for_one_write(problem, held, setting)
    .filter(value => problem.settings[setting].allows(value))
    .filter(value => {
      moved = written(values, setting, value)
      not objections_to(problem, moved, blocked.setting, wanted).has(clause)
    })
}

// A setting that's at its desired value is itself waiting if every helpful detour is rejected.
fn stuck(problem: Problem, values: [Value], setting: Size, helpful: [Value]) -> Party? {
  proved require setting < values.size == problem.settings.size
  proved require values[setting] == problem.settings[setting].desired
  proved require every value in helpful { is_allowed(problem.settings[setting], value) }
  claim if result is some(party) {
    party.setting == setting and is_told_truly(party, problem, values)
  }

  detours = helpful.map(value => wanting(problem, values, setting, value))
  if detours.all(detour => not detour.rejected_by.is_empty()) { detours.first() } else { none }
}

fn waits_among(problem: Problem, parties: [Party]) -> List<Wait> {
  claim are_the_waits(result, problem, parties)

  var waits = List<Wait>()
  for from, party in parties {
    for on, other in parties {
      clauses = naming(problem, party, other.setting)
      if from != on and not clauses.is_empty() { waits.push(Wait { from, on, clauses }) }
    }
  }

  waits
}

// Whether one party waits for another, directly or through others.
pub fn Impasse.waits_for(self, from: Size, on: Size) -> Bool {
  claim result == leads_to(@waits, from, on)

  var found = Set<Size>(), open: List<Size> = [from]
  while open.pop() is some(party) {
    for done, wait in @waits {
      // All that's found is waited for, and any arrow that leads out of it is still to be followed.
      invariant every it in found { leads_to(@waits, from, it) }
      invariant every it in open { it == from or found.has(it) }
      invariant every at, it in @waits {
        if it.from == from or found.has(it.from) {
          found.has(it.on) or open.has(it.from) or (it.from == party and at >= done)
        }
      }

      if wait.from == party and not found.has(wait.on) {
        proof leads_on(@waits, from, wait)
        found.add(wait.on)
        open.push(wait.on)
      }
    }
  }

  prove every arrows: Arrows {
    if leads_within(@waits, from, on, arrows.count) { found.has(on) }
  } by {
    stays_inside(@waits, from, found, on, arrows.count)
  }

  found.has(on)
}

// The settings that wait for a party.
pub fn Impasse.held_up_by(self, on: Size) -> List<Size> {
  claim every setting: Size {
    result.has(setting)
      == any at, party in @parties { party.setting == setting and leads_to(@waits, at, on) }
  }

  var waiting = List<Size>()
  for at, party in @parties {
    if @waits_for(at, on) { waiting.push(party.setting) }
  }

  waiting
}

// Whether `circle` has exactly the settings that wait for the party at `first` and hold it up.
spec fn is_circle_of(circle: [Size], impasse: Impasse, first: Int) -> Bool {
  every setting: Size {
    circle.has(setting) == any at, party in impasse.parties {
      party.setting == setting
        and leads_to(impasse.waits, first, at)
        and leads_to(impasse.waits, at, first)
    }
  }
}

// Each group of settings that all wait for one another.
pub fn Impasse.circles(self) -> List<List<Size>> {
  claim every circle in result {
    not circle.is_empty() and any first in 0..@parties.size { is_circle_of(circle, self, first) }
  }

  claim every first in 0..@parties.size {
    if leads_to(@waits, first, first) {
      any circle in result { is_circle_of(circle, self, first) }
    }
  }

  var circles = List<List<Size>>()
  for first in 0..@parties.size {
    circle = @circle_of(first)
    if not circle.is_empty() and not circles.has(circle) { circles.push(circle) }
  }

  circles
}

fn Impasse.circle_of(self, first: Size) -> List<Size> {
  claim is_circle_of(result, self, first)

  var circle = List<Size>()
  for at, party in @parties {
    if @waits_for(first, at) and @waits_for(at, first) { circle.push(party.setting) }
  }

  circle
}
