import json
import test_tabs { css }
import ./driving { open_example, open_page, open_problem, sentences, verdict, writes }
import ./rules/examples { Example }
import ./rules/samples { conveyor_with_skips, dial, gantry, knotted_gantry, skipping_band }
import ./rules/shorthand { lock, versus_value }

with test_tabs

test "the first screen has an order for the conveyor" {
  tab = open_page()
  expect verdict(tab) == "Loads in 8 writes"
  expect tab.has_text(css(".banner"), "That's 5 changes, and 3 more for detours.")
  expect writes(tab) == [
    "Target speed 1500 rpm → 300 rpm",
    "Drive Running → Stopped",
    "Commutation Six-step → Vector",
    "Drive Stopped → Running",
    "Rated current 12 A → 7.5 A",
    "Peak current 20 A → 10 A",
    "Max speed 3000 rpm → 5000 rpm",
    "Target speed 300 rpm → 4200 rpm",
  ]
}

test "README.md's first problem goes exactly as it says" {
  tab = open_example("Start from nothing")
  tab.click("Add setting")
  tab.type("Name", "Drive")
  tab.type("Kind", "Mode")
  for field in ["Current value", "Desired value"] { tab.type(field, "Running") }
  tab.click("Save")
  speeds = [("Target speed", "2500", "4500"), ("Max speed", "3000", "5000")]
  for (name, current, desired) in speeds {
    tab.click("Add setting")
    tab.type("Name", name)
    tab.type("Highest value", "6000")
    tab.type("Current value", current)
    tab.type("Desired value", desired)
    tab.click("Save")
  }

  (target, top) = ("Target speed 2500 rpm → 4500 rpm", "Max speed 3000 rpm → 5000 rpm")
  expect verdict(tab) == "Loads in 2 writes" and writes(tab) == [target, top]

  tab.click("Add clause")
  tab.type("Requirement 1 setting", "Target speed")
  tab.type("Requirement 1 compared with", "Max speed")
  tab.click("Save")
  expect sentences(tab) == ["Target speed ≤ Max speed"] and writes(tab) == [top, target]

  tab.click("Add clause")
  tab.type("Kind of clause", "Max speed changes only while…")
  tab.click("Save")
  expect sentences(tab)[1] == "Max speed changes only while Drive is Stopped"
  expect verdict(tab) == "No order exists"
  expect tab.texts(css("figcaption strong")) == ["Drive blocks Target speed and Max speed."]

  tab.click("Let Drive detour · 4 writes")
  expect verdict(tab) == "Loads in 4 writes" and tab.is_checked("Drive may detour")
  expect writes(tab) == ["Drive Running → Stopped", top, "Drive Stopped → Running", target]
  expect tab.texts(css(".step .reason")) == ["needs step 1, for C2", "needs step 2, for C1"]
  expect tab.texts(css(".step:has(.badge) .count")) == ["1"]
}

test "a search that stops at its limit says so, and can be taken further" {
  tab = open_example("Fan skip band")
  expect verdict(tab) == "The search stopped at its limit"
  expect tab.texts(css(".banner p"))
    == ["A setting has over 100 values worth trying. An order may still exist."]
  expect writes(tab) == [] and not tab.screen().contains("No order")
  tab.click("Search further")
  expect verdict(tab) == "Loads in 60 writes"
}

test "a search that runs out of trials doesn't say that there's no order, though there's none" {
  var problem = Example.pump.problem()
  problem.settings.push(dial("Mode", 0, 1))
  problem.clauses.push(lock(3, versus_value(0, :below, 0)))
  tab = open_problem(problem)
  expect verdict(tab) == "No order exists" and tab.screen().contains("blocks")
  tab.type(css(".effort select"), "Quick")
  expect verdict(tab) == "The search stopped at its limit"
  expect tab.is_visible("It used up its 2,000 trial writes. An order may still exist.")
  expect not tab.screen().contains("blocks")
}

test "an order from a list of values that was cut short says that a shorter one may exist" {
  tab = open_problem(skipping_band())
  expect verdict(tab) == "Loads in 4 writes" and not tab.screen().contains("shorter")
  tab.type(css(".effort select"), "Quick")
  expect verdict(tab) == "Loads in 6 writes"
  expect tab.texts(css(".banner p")) == [
    "That's 2 changes, and 4 more for detours. Every step satisfies every clause that's on. "
      + "A setting has over 20 values worth trying. A shorter order may exist.",
  ]
}

test "a deeper search that stops says so, and keeps the order that a lesser one finds" {
  set_time_limit(120s)
  tab = open_problem(conveyor_with_skips())
  order = writes(tab)
  expect order.size == 8 and tab.screen().contains("A shorter order may exist.")
  tab.type(css(".effort select"), "Deep")
  expect verdict(tab) == "Loads in 8 writes" and writes(tab) == order
  expect tab.texts(css(".banner p")) == [
    "That's 5 changes, and 3 more for detours. Every step satisfies every clause that's on. "
      + "The Deep search stopped at its limit, so this order is from Standard. "
      + "A shorter order may exist.",
  ]
}

test "an order whose detours couldn't be settled is offered, and says that a milder one may exist" {
  tab = open_problem(gantry())
  expect writes(tab)[..2] == ["Left speed 1500 rpm → 300 rpm", "Right speed 1500 rpm → 300 rpm"]
  expect verdict(tab) == "Loads in 5 writes" and not tab.screen().contains("milder")
  tab.store(:local, "problem", json.encode(knotted_gantry()))
  expect verdict(tab) == "Loads in 5 writes"
  expect tab.texts(css(".banner p"))[0].ends_with(" A milder order may exist.")
}

test "a finished search says that there's no order" {
  expect verdict(open_example("Hoist brake")) == "No order exists"
}

test "an old verdict is never shown for a new problem" {
  tab = open_example("Hoist brake")
  tab.click("Examples")
  tab.click("Pump speed window")
  expect tab.texts(css(".banner h3")) == ["Searching…"]
  expect tab.attribute(css(".stale"), "inert") is not none
  expect verdict(tab) == "Loads in 8 writes"
}

test "every example fits a phone, and so does a clause's dialog" {
  tab = open_page()
  tab.resize(360, 740)
  for example in Example.all {
    tab.click("Examples")
    tab.click(example.title)
    expect verdict(tab) != "Searching…" and not tab.overflows_horizontally(css("html"))
  }

  tab.click("Edit C2")
  expect not tab.overflows_horizontally(css("dialog"))
}

test "random use never breaks the page" {
  set_time_limit(120s)
  open_example(each("Conveyor retune", "Hoist brake", "Start from nothing")).run_random_steps(80)
}
