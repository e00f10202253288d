import json
import test_tabs { BrowserTab, css, wait }
import ../driving { limit, limits, open_example, open_problem, settle, untick, verdict, writes }
import ../rules/problem { Problem }
import ../rules/samples {
  dial, fixed_fan, gantry, retune, reversible, reversible_with_drive, running_fan,
}
import ../rules/settings { DetourLimits, Setting }
import ../rules/shorthand { lock, mode, versus_value }

with test_tabs

const none_found = "None was found by allowing detours, or by switching off one clause."
const notice = "The search for ways out stopped at its limit, so it may have missed some."

// Chooses a level of Search, and reads each button and sentence under "Ways out".
fn ways_out(tab: BrowserTab, level: Str) -> List<Text> {
  tab.type(css(".effort select"), level)
  expect verdict(tab) == "No order exists"
  tab.texts(css(".ways-out button, .ways-out span"))
}

test "the hoist is offered only what frees it, and gets the order that was promised" {
  tab = open_example("Hoist brake")
  expect ways_out(tab, each("Standard", "Deep")) == [
    "Let Target speed detour · 6 writes",
    "Switch off C1 · 4 writes",
    "Switch off C2 · 4 writes",
    "Switch off C3 · 4 writes",
  ]

  tab.click("Let Target speed detour · 6 writes")
  expect tab.is_checked("Target speed may detour") and writes(tab).size == 6
}

test "detours that only help together are offered together, without any that aren't needed" {
  tab = open_problem(Problem {
    settings: [dial("Run", 1, 1), dial("Spare", 1, 1), dial("Speed", 9, 9), dial("Mode", 0, 2)],
    clauses: [lock(3, versus_value(0, :equal, 0)), lock(0, versus_value(2, :below, 3))],
  })

  tab.click("Let Run and Speed detour · 5 writes")
  expect verdict(tab) == "Loads in 5 writes"
}

test "two tied speeds are offered their detours together, and then come down only as far as needed" {
  tab = open_problem(gantry())
  for switch in ["Left speed may detour", "Right speed may detour"] { tab.click(switch) }
  detours = "Let Left speed and Right speed detour · 5 writes"
  expect ways_out(tab, "Standard") == [detours, "Switch off C1 · 1 write"]
  expect tab.texts(css("figcaption strong")) == ["Left speed blocks Commutation."]
  tab.click(detours)
  expect writes(tab)[..2] == ["Left speed 1500 rpm → 300 rpm", "Right speed 1500 rpm → 300 rpm"]
}

test "the page says when it found no way out" {
  never_true = versus_value(0, :below, 0)
  tab = open_problem(Problem {
    settings: [dial("Mode", 0, 2)],
    clauses: [lock(0, never_true), lock(0, never_true)],
  })

  expect tab.is_visible(none_found)
  tab.click("C1 is on")
  settle()
  expect tab.texts(css(".ways-out button")) == ["Switch off C2 · 1 write"]
}

test "a detour that's beyond the search is owned up to, and found by searching further" {
  set_time_limit(120s)
  tab = open_problem(fixed_fan())
  (first, second) = ("Switch off C1 · 2 writes", "Switch off C2 · 2 writes")
  expect ways_out(tab, "Standard") == [first, second, notice, "Search further"]

  tab.click("Search further")
  expect tab.value(css(".effort select")) == "deep"
  detour = "Let Band start and Band end detour · 60 writes"
  expect ways_out(tab, "Deep") == [detour, first, second]
  tab.click(detour)
  expect verdict(tab) == "Loads in 60 writes"
}

test "a search that's too short for the only way out doesn't say that there's none" {
  set_time_limit(120s)
  tab = open_problem(running_fan())
  for level in ["Quick", "Standard"] { expect ways_out(tab, level) == [notice, "Search further"] }
  expect ways_out(tab, "Deep") == ["Let Band start, Band end and Drive detour · 63 writes"]
}

test "a search that runs out of trials doesn't say that there's no way out" {
  set_time_limit(120s)
  tab = open_problem(retune())
  expect ways_out(tab, "Quick") == [notice, "Search further"]
  tab.click("Search further")
  expect tab.value(css(".effort select")) == "standard"
  expect ways_out(tab, "Standard") == [notice, "Search further"]

  detour = "Let Drive, Max speed, Overspeed trip and Current limit detour · 16 writes"
  expect ways_out(tab, "Deep") == [detour]
  tab.click(detour)
  expect verdict(tab) == "Loads in 16 writes"
}

test "a deep search that stops says so, and can't be taken further" {
  set_time_limit(120s)

  // The band can now move only 1 rpm at a time, which needs too many values.
  var problem = fixed_fan()
  problem.settings[1] = Setting { ..problem.settings[1], current: 2401, desired: 5901 }
  problem.settings[0].desired = 5900
  problem.clauses[1].needs[0].amount = 2
  expect ways_out(open_problem(problem), "Deep")
    == ["Switch off C1 · 2 writes", "Switch off C2 · 2 writes", notice]
}

// Two pairs of modes, each of which waits for its partner.
fn two_deadlocks() -> Problem {
  Problem {
    settings: ["Fan", "Pump", "Brake", "Clutch"].map(name => mode(name, ["Off", "On"], 0, 1)),
    clauses: [(0, 1), (1, 0), (2, 3), (3, 2)].map(
      ((locked, partner)) => lock(locked, versus_value(partner, :equal, 1))
    ),
  }
}

test "a hopeless problem is called so at every level, with no notice and no button" {
  tab = open_problem(two_deadlocks())
  for level in ["Quick", "Standard", "Deep"] { expect ways_out(tab, level) == [none_found] }
}

test "the ways out of one problem are never offered for the next" {
  tab = open_example("Hoist brake")
  usable = css(".panel > .stack:not(.stale) .ways-out")
  expect tab.has_text(usable, "Switch off")
  tab.store(:local, "problem", json.encode(two_deadlocks()))
  always(() => not tab.texts(usable).any(text => text.contains("Switch off")), () => settle())
  expect tab.has_text(usable, none_found)
}

test "a look that's interrupted starts again, even if Search is put straight back" {
  tab = open_problem(two_deadlocks())
  tab.type(css(".effort select"), "Deep")
  wait(15ms)  // In a test, the verdict and the look each take 10 ms.
  expect tab.is_visible("Looking…")
  tab.type(css(".effort select"), "Quick")
  expect ways_out(tab, "Deep") == [none_found]
}

test "a Detour switch that's offered keeps her limits" {
  tab = open_problem(reversible())
  limit(tab, "Target speed", lowest: "300")
  tab.click("Target speed may detour")
  expect ways_out(tab, "Standard")
    == ["Let Target speed detour · 3 writes", "Switch off C1 · 1 write"]
  tab.click("Let Target speed detour · 3 writes")
  expect verdict(tab) == "Loads in 3 writes" and limits(tab) == ["Detour no lower than 300 rpm"]
}

test "a limit that's in the way is offered whether Detour is on or off, and Undo brings it back" {
  tab = open_problem(reversible())
  limit(tab, "Target speed", lowest: "500")
  if each(false, true) { tab.click("Target speed may detour") }
  lift = "Let Target speed detour without limits · 3 writes"
  expect ways_out(tab, "Standard") == [lift, "Switch off C1 · 1 write"]
  expect tab.texts(css("figcaption strong")) == ["Target speed blocks Commutation."]
  tab.click(lift)
  expect verdict(tab) == "Loads in 3 writes" and limits(tab) == []
  expect writes(tab)[0] == "Target speed 1500 rpm → 300 rpm"
  tab.click("Undo")
  expect verdict(tab) == "No order exists" and limits(tab) == ["Detour no lower than 500 rpm"]
}

test "each setting whose limits alone are in the way is offered, in the table's order" {
  tab = open_problem(reversible_with_drive())
  untick(tab, "Drive", ["Stopped", "Running"])
  limit(tab, "Target speed", lowest: "500")
  expect ways_out(tab, "Standard") == [
    "Let Target speed detour without limits · 5 writes",
    "Let Drive detour without limits · 3 writes",
    "Switch off C1 · 1 write",
    "Switch off C2 · 3 writes",
  ]
}

test "limits that are only in the way together are offered together" {
  tab = open_example("Conveyor retune")
  untick(tab, "Drive", ["Stopped"])
  limit(tab, "Target speed", lowest: "500")
  lift = "Let Drive and Target speed detour without limits · 8 writes"
  expect ways_out(tab, "Standard") == [lift, "Switch off C5 · 5 writes"]
  tab.click(lift)
  expect verdict(tab) == "Loads in 8 writes" and limits(tab) == []
}

test "a set may need a setting that has no limits, and spares the limits that aren't in the way" {
  above_five = DetourLimits { lowest: 5 }
  tab = open_problem(Problem {
    settings: [
      dial("Run", 1, 1),
      Setting { ..dial("Spare", 9, 9, may_detour: true), limits: above_five },
      Setting { ..dial("Speed", 9, 9, may_detour: true), limits: above_five },
      dial("Mode", 0, 2),
    ],
    clauses: [lock(3, versus_value(0, :equal, 0)), lock(0, versus_value(2, :below, 3))],
  })

  tab.click("Let Run and Speed detour without limits · 5 writes")
  expect verdict(tab) == "Loads in 5 writes" and limits(tab) == ["Detour no lower than 5"]
}

test "a search that's too short for the only limit to lift doesn't say that there's no way out" {
  set_time_limit(120s)
  var problem = running_fan()
  for edit setting in problem.settings { setting.may_detour = true }
  problem.settings[0].limits = DetourLimits { lowest: 2400, highest: 2400 }
  problem.settings[2].limits = DetourLimits { unticked: [0] }
  tab = open_problem(problem)
  expect ways_out(tab, "Standard") == [notice, "Search further"]
  expect ways_out(tab, "Deep") == ["Let Band start and Drive detour without limits · 63 writes"]
}

test "with ten settings, the ways out are on the first screen, above the first dead end" {
  tab = open_problem(retune())
  tab.resize(1440, 800)
  ways = tab.bounding_box(css(".ways-out"))
  bottom = ways.y + ways.height
  expect bottom < 800.0 and tab.count(css("figure")) > 0
  expect tab.bounding_boxes(css(".progress, figure")).all(part => part.y >= bottom)
}
