import test_tabs { css }
import ../driving { open_example, open_problem, settle, verdict, writes }
import ../rules/problem { Problem }
import ../rules/samples { dial, lock, versus_value }

with test_tabs

test "the hoist is offered only what frees it, and gets the order that was promised" {
  tab = open_example("Hoist brake")
  expect tab.texts(css(".ways-out button")) == [
    "Let Target speed detour · 6 writes",
    "Switch off C1 · 4 writes",
    "Switch off C2 · 4 writes",
    "Switch off C3 · 4 writes",
  ]

  tab.click("Let Target speed detour · 6 writes")
  expect tab.is_checked("Target speed may detour") and writes(tab).size == 6
}

test "detours that only help together are offered together, without any that aren't needed" {
  tab = open_problem(Problem {
    settings: [dial("Run", 1, 1), dial("Spare", 1, 1), dial("Speed", 9, 9), dial("Mode", 0, 2)],
    clauses: [lock(3, versus_value(0, :equal, 0)), lock(0, versus_value(2, :below, 3))],
  })

  tab.click("Let Run and Speed detour · 5 writes")
  expect verdict(tab) == "Loads in 5 writes"
}

test "the page says when it found no way out" {
  never_true = versus_value(0, :below, 0)
  tab = open_problem(Problem {
    settings: [dial("Mode", 0, 2)],
    clauses: [lock(0, never_true), lock(0, never_true)],
  })

  expect tab.is_visible("None was found by allowing detours, or by switching off one clause.")
  tab.click("C1 is on")
  settle()
  expect tab.texts(css(".ways-out button")) == ["Switch off C2 · 1 write"]
}
