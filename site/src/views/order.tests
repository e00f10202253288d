import test_tabs { BrowserTab, css }
import ../driving {
  choose_example, choose_file, enter, flip_mark, marked, open_page, open_problem, settle, untick,
  verdict, writes,
}
import ../rules/clauses { Clause }
import ../rules/problem { Problem }
import ../rules/samples { conveyor_with_skips, gantry, restart }
import ../rules/shorthand { detouring, lock, mode, speed, versus_value, when }

with test_tabs

test "each write says what it waited for, and detours are marked" {
  tab = open_page()
  expect tab.texts(css(".step .reason")) == [
    "needs step 1, for C6",
    "needs step 2, for C5",
    "needs step 5, for C2",
    "needs step 6, for C3",
    "needs step 7, for C1",
  ]
  expect tab.texts(css(".step:has(.reason) .count")) == ["2", "3", "6", "7", "8"]
  expect tab.texts(css(".step:has(.badge) .count")) == ["1", "2"]
}

// A coordinate of one of the three level lines in Target speed's lane, which comes after the nine
// columns and two other lanes.
fn target_speed(tab: BrowserTab, hold: Int, name: Str) -> Int? {
  text = try tab.attribute(css(".lane:nth-of-type(12) .hold:nth-of-type({hold}) .level"), name)
  (try text.replace("%", "").to_float()).round().to_int()
}

test "the trace draws each value over the columns in which it's held" {
  tab = open_page()
  expect tab.texts(css(".lane text")).join(" ")
    == "Running Stopped Running Six-step Vector 1500 300 4200 3000 5000 20 10 12 7.5"
  expect tab.texts(css(".hold.detour text")) == ["Stopped", "300"]
  expect [1, 2, 3].filter_map(hold => target_speed(tab, hold, "x1")) == [0, 11, 89]
  expect [1, 2, 3].filter_map(hold => target_speed(tab, hold, "x2")) == [11, 89, 100]
  expect [1, 2, 3].filter_map(hold => target_speed(tab, hold, "y1")) == [136, 141, 123]
}

test "a step shows the configuration after it, even once the order has shrunk" {
  tab = open_page()
  expect tab.texts(css(".readout span"))
    == ["Running", "Six-step", "1500 rpm", "3000 rpm", "20 A", "12 A"]
  tab.click(css(".steps li:nth-of-type(3) button"))
  expect tab.texts(css(".readout span"))
    == ["Stopped", "Vector", "300 rpm", "3000 rpm", "20 A", "12 A"]
  tab.click(css(".steps li:nth-of-type(8) button"))
  tab.click("C5 is on")
  settle()
  expect tab.is_visible("After write 5")
}

const stop = "Drive Running → Stopped"
const start = "Drive Stopped → Running"
const vector = "Commutation Six-step → Vector"
const rated = "Rated current 12 A → 7.5 A"
const peak = "Peak current 20 A → 10 A"

const unmarked_order: List<Text> = [stop, vector, start, rated, peak]
const drive_last: List<Text> = [stop, vector, rated, peak, start]

fn restart_with_drive_marked() -> BrowserTab {
  tab = open_problem(restart())
  expect writes(tab) == unmarked_order
  flip_mark(tab, "Drive")
  tab
}

fn notices(tab: BrowserTab) -> List<Text> { tab.texts(css(".unmet")) }

test "a marked drive restarts last in the list, the trace and the copy, until that's undone" {
  tab = restart_with_drive_marked()
  expect verdict(tab) == "Loads in 5 writes" and writes(tab) == drive_last
  expect marked(tab) == ["Drive"] and notices(tab) == []
  expect tab.texts(css(".steps li:nth-of-type(4) .reason")) == ["needs step 3, for C2"]

  tab.click(css(".steps li:nth-of-type(4) button"))
  expect tab.texts(css(".readout span")) == ["Stopped", "Vector", "7.5 A", "10 A"]

  // Drive's lane comes after the six columns, and it's stopped until the last of them.
  ends = tab.attribute(css(".lane:nth-of-type(7) .hold.detour .level"), "x2")
  expect (ends else "").starts_with("83.3")

  tab.click("Copy the order")
  settle()
  expect (tab.copied() else "").lines() == [
    "1. Drive → Stopped",
    "2. Commutation → Vector",
    "3. Rated current → 7.5 A",
    "4. Peak current → 10 A",
    "5. Drive → Running",
  ]

  tab.click("Undo")
  expect writes(tab) == unmarked_order and marked(tab) == []
}

test "a marked drive restarts last on the way back too" {
  tab = restart_with_drive_marked()
  tab.click("Plan the way back")
  expect writes(tab) == [
    stop,
    "Commutation Vector → Six-step",
    "Peak current 10 A → 20 A",
    "Rated current 7.5 A → 12 A",
    start,
  ]
}

test "the order follows the mark to another setting, and back" {
  tab = restart_with_drive_marked()
  flip_mark(tab, "Peak current")
  expect writes(tab) == unmarked_order and marked(tab) == ["Peak current"] and notices(tab) == []
  tab.click("Undo")
  for button in ["Edit Peak current", "Write this setting last", "Cancel"] { tab.click(button) }
  expect writes(tab) == drive_last and marked(tab) == ["Drive"]
}

test "a mark does nothing if its setting isn't written, and goes only with its own setting" {
  tab = restart_with_drive_marked()
  tab.click("C1 is on")
  expect writes(tab) == [vector, rated, peak] and notices(tab) == []
  flip_mark(tab, "Commutation")
  expect writes(tab) == [rated, peak, vector]
  for button in ["Edit Drive", "Delete, with C1"] { tab.click(button) }
  expect writes(tab) == [rated, peak, vector] and marked(tab) == ["Commutation"]
  for button in ["Edit Commutation", "Delete"] { tab.click(button) }
  expect writes(tab) == [rated, peak] and marked(tab) == []
}

test "a dead end and its ways out take no notice of the mark, which outlasts taking one" {
  tab = restart_with_drive_marked()
  tab.click("Drive may detour")
  expect verdict(tab) == "No order exists" and tab.screen().contains("Drive blocks Commutation.")
  expect tab.texts(css(".ways-out button"))
    == ["Let Drive detour · 5 writes", "Switch off C1 · 3 writes"]
  tab.click("Let Drive detour · 5 writes")
  expect writes(tab) == drive_last
}

test "a renamed setting keeps its mark through a reload and a download" {
  tab = restart_with_drive_marked()
  tab.click("Edit Drive")
  enter(tab, "Name", "Inverter")
  tab.reload()
  expect writes(tab)[4] == "Inverter Stopped → Running" and marked(tab) == ["Inverter"]
  choose_example(tab, "Hoist brake")
  tab.click("Download and replace")
  expect marked(tab) == []
  choose_file(tab, tab.downloads()[0].body)
  expect writes(tab)[4] == "Inverter Stopped → Running" and marked(tab) == ["Inverter"]
}

test "marking a setting that's already written last changes nothing" {
  tab = open_page()
  order = writes(tab)
  flip_mark(tab, "Target speed")
  expect writes(tab) == order and order.size == 8 and notices(tab) == []
  expect order[0] == "Target speed 1500 rpm → 300 rpm"
  expect order[7] == "Target speed 300 rpm → 4200 rpm"
}

test "a marked write that can't go last goes as late as it can, and the notice says why" {
  tab = open_page()
  order = writes(tab)
  flip_mark(tab, "Drive")
  expect writes(tab) == order[..3] + order[4..7] + [start, order[7]]
  expect verdict(tab) == "Loads in 8 writes"
  expect notices(tab) == [
    "Drive isn't written last, since C6 would then reject Drive → Running. No other order was tried.",
  ]

  tab.click("Copy the order")
  settle()
  expect (tab.copied() else "").lines()[6] == "7. Drive → Running"

  flip_mark(tab, "Rated current")
  expect writes(tab) == order
  expect notices(tab) == [
    "Rated current isn't written last, since C2 would then reject Peak current → 10 A. "
      + "No other order was tried.",
  ]
}

test "the other writes keep their order, even if another would let the marked one go last" {
  (brake, commutation, drive) = (0, 1, 2)
  var clause = lock(commutation, versus_value(brake, :equal, 1))
  clause.needs.push(versus_value(drive, :equal, 0))
  tab = open_problem(Problem {
    settings: [
      mode("Brake", ["Released", "Engaged"], 0, 1),
      mode("Commutation", ["Six-step", "Vector"], 0, 1),
      mode("Drive", ["Stopped", "Running"], 1, 0),
    ],
    clauses: [clause],
  })

  flip_mark(tab, "Brake")
  expect writes(tab) == ["Brake Released → Engaged", vector, stop]
  expect notices(tab) == [
    "Brake isn't written last, since C1 would then reject Commutation → Vector. "
      + "No other order was tried.",
  ]
}

test "tied detours stay mild whether a marked write can go last or can't move at all" {
  (left_down, right_down) = ("Left speed 1500 rpm → 300 rpm", "Right speed 1500 rpm → 300 rpm")
  (left_up, right_up) = ("Left speed 300 rpm → 1500 rpm", "Right speed 300 rpm → 1500 rpm")
  tab = open_problem(gantry())
  flip_mark(tab, "Left speed")
  expect writes(tab) == [left_down, right_down, vector, right_up, left_up] and notices(tab) == []
  flip_mark(tab, "Commutation")
  expect writes(tab) == [left_down, right_down, vector, left_up, right_up]
  expect notices(tab) == [
    "Commutation isn't written last, since C1 would then reject Commutation → Vector. "
      + "No other order was tried.",
  ]
}

test "an order from a lower level of Search is made mild, and has its marked write moved" {
  set_time_limit(120s)
  tab = open_problem(conveyor_with_skips())
  flip_mark(tab, "Drive")
  tab.type(css(".effort select"), "Deep")
  expect verdict(tab) == "Loads in 8 writes"
  expect tab.texts(css(".banner p"))[0].ends_with(
    "The Deep search stopped at its limit, so this order is from Standard. "
      + "A shorter order may exist."
  )
  expect writes(tab)[0] == "Target speed 1500 rpm → 300 rpm" and writes(tab)[6] == start
  expect notices(tab) == [
    "Drive isn't written last, since C6 would then reject Drive → Running. No other order was tried.",
  ]
}

test "a mode detours through Reverse if that's listed before Stopped, until it's unticked" {
  (drive, commutation, forward) = (0, 1, 2)
  options: List<Text> = ["Reverse", "Stopped", "Forward"]
  tab = open_problem(Problem {
    settings: [
      detouring(mode("Drive", options, forward, forward)),
      mode("Commutation", ["Six-step", "Vector"], 0, 1),
    ],
    clauses: [lock(commutation, versus_value(drive, :unequal, forward))],
  })

  expect writes(tab) == ["Drive Forward → Reverse", vector, "Drive Reverse → Forward"]
  untick(tab, "Drive", ["Reverse"])
  expect writes(tab) == ["Drive Forward → Stopped", vector, "Drive Stopped → Forward"]
}

test "a lock with a condition on its own setting guards one direction only" {
  (drive, top) = (0, 1)
  is_fast = versus_value(top, :above, 4000)
  tab = open_problem(Problem {
    settings: [
      detouring(mode("Drive", ["Stopped", "Running"], 1, 1)),
      speed("Max speed", 3000, 5000),
    ],
    clauses: [Clause { ..when(is_fast, versus_value(drive, :equal, 0)), locked: top }],
  })

  expect verdict(tab) == "Loads in 1 write"
  tab.click("Plan the way back")
  expect writes(tab) == [stop, "Max speed 5000 rpm → 3000 rpm", start]
}
