import test_tabs { BrowserTab, css, role }
import ../driving {
  enter, flip_mark, limit, limits, marked, open_example, open_page, open_problem, sentences, untick,
  verdict, writes,
}
import ../rules/problem { Problem }
import ../rules/samples { dial, restart, reversible, reversible_with_drive }
import ../rules/shorthand { mode }

with test_tabs

fn complaint(tab: BrowserTab) -> Text {
  tab.click("Save")
  tab.texts(css("dialog .alert")).join("")
}

test "a half-filled setting is told what it lacks, until it's right" {
  tab = open_example("Start from nothing")
  expect verdict(tab) == "Nothing to write" and tab.is_disabled("Add clause")
  tab.click("Add setting")
  expect complaint(tab) == "Give the setting a name."
  tab.type("Name", " Bus limit ")
  tab.type("Kind", "Voltage")
  expect complaint(tab) == "Enter the lowest and the highest value."
  tab.type("Highest value", "-1")
  expect complaint(tab) == "The lowest value is above the highest."
  tab.type("Highest value", "48")
  expect complaint(tab) == "Give Bus limit a current and a desired value."
  tab.type("Current value", "24")
  tab.type("Desired value", "48.5")
  expect complaint(tab) == "Bus limit takes 0 to 48 V, in steps of 0.1 V."
  enter(tab, "Desired value", "36.5")
  expect writes(tab) == ["Bus limit 24 V → 36.5 V"]
}

test "a number's range and values may end in a point and zeros" {
  tab = open_example("Start from nothing")
  tab.click("Add setting")
  tab.type("Name", "Gain")
  tab.type("Kind", "Number")
  tab.type("Lowest value", "-2.0")
  tab.type("Highest value", "20.0")
  tab.type("Current value", "-1.00")
  enter(tab, "Desired value", "10.0")
  expect tab.texts(css(".name")) == ["Gain -2 to 20"] and writes(tab) == ["Gain -1 → 10"]
}

test "a mode is given options of its own, and a name that isn't taken" {
  tab = open_page()
  tab.click("Add setting")
  tab.type("Name", "drive")
  tab.type("Kind", "Mode")
  enter(tab, "Options", "Coasting")
  tab.type("Current value", "Running")
  tab.type("Desired value", "Coasting")
  expect complaint(tab) == "There's already a setting called Drive."
  enter(tab, "Name", "Fan")
  expect writes(tab).has("Fan Running → Coasting")
}

test "a name isn't made new by a space that the page wouldn't show" {
  tab = open_page()
  tab.click("Edit Target speed")
  tab.type("Name", "Max  speed")
  expect complaint(tab) == "There's already a setting called Max speed."
}

test "a name isn't made new by a character that doesn't show, and is blank with nothing else" {
  tab = open_page()
  tab.click("Edit Peak current")
  for name in ["Rated current\u{200b}", "Rated\u{ad} current"] {
    tab.type("Name", name)
    expect complaint(tab) == "There's already a setting called Rated current."
  }

  tab.type("Name", "\u{200b}")
  expect complaint(tab) == "Give the setting a name." and tab.is_disabled("Undo")
  enter(tab, "Name", "Peak limit\u{200b}")
  expect tab.count(css("dialog")) == 0 and writes(tab)[5].starts_with("Peak limit")
}

test "an option is made new by its case, but not by a character that doesn't show" {
  tab = open_page()
  tab.click("Edit Drive")
  enter(tab, "Options", "Running\u{200b}")
  expect complaint(tab) == "Drive has an option that's blank, or reads like another."
  for button in ["Cancel", "Edit Drive"] { tab.click(button) }
  enter(tab, "Options", "RUNNING")
  tab.click("Save")
  expect tab.texts(css(".name .muted"))[0] == "Stopped, Running, RUNNING"
}

test "saved work whose names differ only by characters that don't show still opens" {
  switch = mode("\u{200b}", ["On", "On\u{200b}"], 0, 1)
  tab = open_problem(Problem { settings: [dial("Gain", 0, 1), dial("Gain\u{200b}", 0, 2), switch] })
  expect verdict(tab) == "Loads in 3 writes"
}

test "clauses follow a renamed mode and its reordered options" {
  tab = open_page()
  tab.click("Edit Drive")
  tab.type("Name", "Motor")
  tab.click("Remove: Stopped")
  expect complaint(tab) == "A mode needs at least two options, all different."
  enter(tab, "Options", "Coasting")
  expect complaint(tab) == "A clause still uses the option Stopped."
  enter(tab, "Options", "Stopped")
  tab.click("Save")
  expect sentences(tab)[4] == "Commutation changes only while Motor is Stopped"
  expect writes(tab).has("Motor Running → Stopped")
}

test "a setting keeps its kind while clauses use it" {
  tab = open_page()
  tab.click("Edit Max speed")
  tab.type("Kind", "Current")
  expect complaint(tab) == "Its kind can't change while it's used by C1, C3 and C4."
  tab.click("Cancel")
  expect tab.is_disabled("Undo")
}

test "a deleted setting takes its clauses, and the others keep their meaning" {
  tab = open_example("Hoist brake")
  before = sentences(tab)
  tab.click("Edit Drive")
  tab.click("Delete, with C2 and C3")
  expect sentences(tab) == [before[0], before[3]]
  expect tab.value("Desired Hold current") == "4.5"
}

test "a clause's dialog closes if another tab deletes a setting that it shows" {
  (first, second) = (open_page(), open_page())
  first.click("Edit C2")
  second.click("Edit Rated current")
  second.click("Delete, with C2")
  expect verdict(first) == "Loads in 7 writes" and first.count(css("dialog")) == 0
}

test "saved work in which two settings have one name is kept, and can be put right" {
  tab = open_problem(Problem { settings: [dial("Gain", 0, 1), dial("gain", 0, 2)] })
  tab.click("Edit gain")
  expect complaint(tab) == "There's already a setting called Gain."
  enter(tab, "Name", "Filter")
  expect writes(tab) == ["Gain 0 → 1", "Filter 0 → 2"]
}

test "limits that can't be kept are turned down with the reason, and change nothing" {
  tab = open_problem(reversible())
  for (lowest, highest, reason) in [
    ("700", "600", "The lower detour limit is above the higher."),
    ("", "7000", "The detour limit 7000 rpm is outside the range, -6000 to 6000 rpm."),
    ("250.5", "", "“250.5” isn't a number of up to nine digits, in steps of 1 rpm."),
  ] {
    limit(tab, "Target speed", lowest: lowest, highest: highest)
    expect complaint(tab) == reason
    tab.click("Cancel")
  }

  untick(tab, "Commutation", ["Six-step", "Vector"])
  expect complaint(tab) == "Tick at least one option that Commutation may detour through."
  tab.click("Cancel")
  expect limits(tab) == [] and tab.is_disabled("Undo")

  limit(tab, "Target speed", lowest: "-500")
  tab.click("Edit Target speed")
  tab.type("Lowest value", "0")
  expect complaint(tab) == "The detour limit -500 rpm is outside the range, 0 to 6000 rpm."
  tab.click("Cancel")
  expect tab.texts(css(".name"))[0]
    == "Target speed -6000 to 6000 rpm Detour no lower than -500 rpm"

  limit(tab, "Target speed", lowest: "300.0", highest: "300")
  expect limits(tab) == ["Detour from 300 to 300 rpm"]
  expect writes(tab)[0] == "Target speed 1500 rpm → 300 rpm"
}

test "a current's limits are in tenths, and go when its kind changes" {
  tab = open_problem(Problem { settings: [dial("Gain", 0, 1)] })
  limit(tab, "Gain", lowest: "2", highest: "9")
  tab.click("Edit Gain")
  tab.type("Kind", "Current")
  expect tab.value("Detour no lower than") == "" and tab.value("Detour no higher than") == ""
  enter(tab, "Detour no higher than", "2.5")
  expect limits(tab) == ["Detour no higher than 2.5 A"]
}

fn ticks(tab: BrowserTab) -> List<Text> {
  tab.texts(css(".ticks label")).filter(option => tab.is_checked(role(:checkbox, option)))
}

test "a mode detours only through what's ticked, wherever its options move" {
  tab = open_problem(reversible_with_drive())
  expect verdict(tab) == "Loads in 3 writes" and writes(tab)[0] == "Drive Running → Stopped"
  untick(tab, "Drive", ["Stopped", "Running"])
  order = writes(tab)
  expect order == [
    "Target speed 1500 rpm → 300 rpm",
    "Drive Running → Standby",
    "Commutation Six-step → Vector",
    "Drive Standby → Running",
    "Target speed 300 rpm → 1500 rpm",
  ]

  for option in ["Stopped", "Standby", "Coasting"] {
    tab.click("Edit Drive")
    if option != "Coasting" { tab.click("Remove: {option}") }
    enter(tab, "Options", option)
    expect ticks(tab) == ["Standby"]
    tab.click("Save")
    expect writes(tab) == order and limits(tab) == ["Detour only through Standby"]
  }

  expect tab.texts(css(".name .muted"))[2] == "Running, Stopped, Standby, Coasting"
}

test "a new option is ticked only if all are, and a tick outlasts a move but not a change of kind" {
  tab = open_problem(Problem { settings: reversible_with_drive().settings })
  tab.click("Edit Drive")
  enter(tab, "Options", "Coasting")
  expect ticks(tab) == ["Stopped", "Standby", "Running", "Coasting"]
  tab.click(role(:checkbox, "Stopped"))
  tab.click("Remove: Stopped")
  enter(tab, "Options", "Stopped")
  expect ticks(tab) == ["Standby", "Running", "Coasting"]
  tab.click("Remove: Standby")
  tab.click("Save")
  expect limits(tab) == ["Detour only through Running, Coasting"]

  tab.click("Edit Drive")
  for kind in ["Speed", "Mode"] { tab.type("Kind", kind) }
  expect ticks(tab) == ["Running", "Coasting", "Stopped"]
}

test "one setting at most is marked to be written last, and moving the mark is one edit" {
  tab = open_problem(restart())
  expect marked(tab) == []
  flip_mark(tab, "Drive")
  expect marked(tab) == ["Drive"]
  flip_mark(tab, "Peak current")
  expect marked(tab) == ["Peak current"]
  tab.click("Undo")
  expect marked(tab) == ["Drive"]
  flip_mark(tab, "Drive")
  expect marked(tab) == []
}

test "the mark isn't moved by Cancel, by a save that's turned down, or by saving another setting" {
  tab = open_problem(Problem { ..restart(), marked: 0 })
  tab.click("Edit Peak current")
  expect not tab.is_checked("Write this setting last")
  tab.click("Write this setting last")
  tab.type("Name", "Drive")
  expect complaint(tab) == "There's already a setting called Drive."
  tab.click("Cancel")
  tab.click("Edit Peak current")
  tab.click("Save")
  expect marked(tab) == ["Drive"] and tab.is_disabled("Undo")
}

test "a new setting starts with no mark, and can be given it" {
  tab = open_problem(Problem { ..restart(), marked: each(none, some(0)) })
  tab.click("Add setting")
  expect not tab.is_checked("Write this setting last")
  tab.type("Name", "Max speed")
  for field in ["Highest value", "Current value", "Desired value"] { tab.type(field, "3000") }
  tab.click("Write this setting last")
  tab.click("Save")
  expect marked(tab) == ["Max speed"]
}
