import ./generated { SmallProblem }
import ./model
import ./samples { dial }
import ./search { Budget }
import ./shorthand { always, lock, versus, versus_value }
import ./wording { headline, plight, sentence }

test "separate circles are told apart from each other, and from a change that only waits" {
  (a, b, c, d, e) = (0, 1, 2, 3, 4)
  problem = Problem {
    settings: ["a", "b", "c", "d", "e"].map(name => dial(name, 0, 1)),
    clauses: [(a, c), (c, a), (b, d), (d, b), (e, a)].map(
      ((locked, key)) => lock(locked, versus_value(key, :equal, 1))
    ),
  }

  expect Impasse.at(problem, problem.current()).circles() == [[0, 2], [1, 3]]
}

test "when there's no order, every change that's left has a clause to blame" (small: SmallProblem) {
  problem = small.built()
  :impossible(closest, _) =
    search.search(problem, Budget { trials: 1_000_000, stops: 20 }) else return
  waiting = Impasse.at(problem, problem.after(closest)).parties.filter(it => it.wanted is not none)
  expect not waiting.is_empty() and waiting.all(party => not party.rejected_by.is_empty())
}

test "a setting isn't said to be stuck when a value that no search would list gets it clear" {
  problem = Problem {
    settings: [
      dial("Mode", 0, 1),
      dial("Speed", 10, 10, may_detour: true),
      dial("Floor", 50, 50, may_detour: true),
    ],
    clauses: [lock(0, versus(1, :at_least, 2)), always(versus_value(1, :at_most, 40))],
  }

  // With Floor at 30, Speed can rise to meet it.
  speed = Impasse.at(problem, [0, 10, 30]).parties.filter(party => party.setting == 1)
  expect speed.map(party => party.wanted) == [none]
}

// Dead ends alone are too few to meet every case, so this takes configurations from all over.
fn some_reachable(problem: Problem) -> List<List<Value>> {
  model.reachable(problem).keys().chunks(5).map(chunk => chunk[chunk.size - 1])
}

test "a write that's shown is one that she allowed, with the clauses that reject it" (
  small: SmallProblem,
) {
  problem = small.built()
  for values in some_reachable(problem) {
    for party in Impasse.at(problem, values).parties {
      wanted = party.wanted else continue
      expect model.allowed_values(problem.settings[party.setting]).has(wanted)
      expect party.rejected_by == model.rejecting(problem, values, party.setting, wanted)
    }
  }
}

test "the parties and their arrows are those that the clauses' sentences name" (
  small: SmallProblem,
) {
  problem = small.built()
  for values in some_reachable(problem) {
    impasse = Impasse.at(problem, values)
    var blamed = Set.of(problem.changes_left(values)), waits = List<Wait>()
    for from, party in impasse.parties {
      for at, setting in problem.settings {
        clauses = party.rejected_by.filter(
          clause => sentence(problem.clauses[clause], problem.settings).contains(setting.name)
        )
        if clauses.is_empty() or at == party.setting { continue }
        blamed.add(at)
        on = impasse.parties.find_where(it => it.setting == at)
          else panic("{setting.name} is left out")
        waits.push(Wait { from, on, clauses })
      }
    }

    expect impasse.parties.map(party => party.setting).sorted() == blamed.keys().sorted()
    expect impasse.waits == waits.sorted_by(wait => (wait.from, wait.on))
  }
}

// The allowed values of a setting at which a clause would let a party's write through.
fn helpful_values(
  problem: Problem,
  values: [Value],
  setting: Size,
  party: Party,
  clause: Size,
) -> List<Value> {
  wanted = party.wanted else return []
  model.allowed_values(problem.settings[setting]).filter(value => {
    not model.rejecting(problem, model.with_value(values, setting, value), party.setting, wanted)
      .has(clause)
  })
}

test "a detour is shown when it would help with any clause, and all that would are rejected" (
  small: SmallProblem,
  is_crowded: Bool,
) {
  problem = if is_crowded { small.crowded() } else { small.built() }
  for values in some_reachable(problem) {
    impasse = Impasse.at(problem, values)
    for at, party in impasse.parties {
      if party.held != problem.settings[party.setting].desired { continue }
      var needed = List<Value>()
      for wait in impasse.waits.filter(it => it.on == at) {
        for clause in wait.clauses {
          helpful =
            helpful_values(problem, values, party.setting, impasse.parties[wait.from], clause)
          is_stuck = helpful.all(
            value => not model.rejecting(problem, values, party.setting, value).is_empty()
          )
          if is_stuck { needed += helpful }
        }
      }

      if party.wanted is some(detour) {
        expect needed.has(detour)
      } else {
        expect needed.is_empty()
      }
    }
  }
}

test "a setting is said to block, or to be no help, only if no write of its own would make way" (
  small: SmallProblem,
) {
  problem = small.crowded()
  for values in some_reachable(problem) {
    impasse = Impasse.at(problem, values)
    for at, party in impasse.parties {
      if party.wanted is not none { continue }
      setting = problem.settings[party.setting]
      can_make_way = impasse.waits.any(
        wait => wait.on == at and wait.clauses.any(clause => {
          helpful_values(problem, values, party.setting, impasse.parties[wait.from], clause)
            .any(value => model.rejecting(problem, values, party.setting, value).is_empty())
        })
      )

      expect plight(party, setting).ends_with("can detour") == can_make_way
      expect plight(party, setting).ends_with("may not detour") == not setting.may_detour
      expect headline(problem, impasse).contains("{setting.name} blocks") == not can_make_way
      expect headline(problem, impasse).contains("{setting.name} holds up")
        == (can_make_way and impasse.circles().is_empty())
    }
  }
}

type Corner = Int where 0 <= it <= 4

// Any arrows at all among five parties, whose settings aren't their positions.
test "circles are the groups that lead to one another, each given once" (
  arrows: List<(Corner, Corner)>,
) {
  impasse = Impasse {
    parties: List.filled_by(5, at => Party { setting: 10 + at, held: 0 }),
    waits: arrows
      .filter(((from, on)) => from != on)
      .map(((from, on)) => Wait { from, on, clauses: [0] }),
  }

  var leads = [[false; 5]; 5]
  for wait in impasse.waits { leads[wait.from][wait.on] = true }
  for via in 0..5 {
    for from in 0..5 {
      for on in 0..5 {
        leads[from][on] = leads[from][on] or (leads[from][via] and leads[via][on])
      }
    }
  }

  everyone: List<Size> = [0, 1, 2, 3, 4]
  var circles = List<List<Size>>()
  for first in everyone {
    expect impasse.held_up_by(first) == everyone.filter(at => leads[at][first]).map(at => 10 + at)
    circle = everyone.filter(at => leads[at][first] and leads[first][at])
    if circle.first() == first { circles.push(circle.map(at => 10 + at)) }
  }

  expect impasse.circles() == circles
}
