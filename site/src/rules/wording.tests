import ./examples { Example }

expect shortened("Überstrom", 9) == "Überstrom" and shortened("Überstrom", 5) == "Über…"
expect tags([]) == ""
expect tags([0]) == "C1"
expect tags([0, 2, 3]) == "C1, C3 and C4"

test "each shape of clause reads as a sentence" {
  problem = Example.conveyor.problem()
  expect problem.clauses.map(clause => sentence(clause, problem.settings)) == [
    "Target speed ≤ Max speed − 200 rpm",
    "Rated current ≤ Peak current",
    "When Max speed > 4000 rpm, Peak current ≤ 12 A",
    "When Max speed > 4000 rpm, Commutation is Vector",
    "Commutation changes only while Drive is Stopped",
    "Drive changes only while Target speed ≤ 300 rpm",
  ]
}

test "conditions are joined by and, and needs by or" {
  clause = Clause {
    conditions: [
      Comparison { setting: 0, relation: :unequal },
      Comparison { setting: 1, relation: :equal },
    ],
    locked: 3,
    needs: [
      Comparison { setting: 4, relation: :above, other: 5, amount: 15 },
      Comparison { setting: 2, relation: :equal },
    ],
  }

  expect sentence(clause, Example.conveyor.problem().settings)
    == "When Drive is not Stopped and Commutation is Six-step, Max speed changes only while "
      + "Peak current > Rated current + 1.5 A or Target speed = 0 rpm"
}
