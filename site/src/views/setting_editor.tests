import test_tabs { BrowserTab, css }
import ../driving { enter, open_example, open_page, open_problem, sentences, verdict, writes }
import ../rules/problem { Problem }
import ../rules/samples { dial }

with test_tabs

fn complaint(tab: BrowserTab) -> Text {
  tab.click("Save")
  tab.texts(css("dialog .alert")).join("")
}

test "a half-filled setting is told what it lacks, until it's right" {
  tab = open_example("Start from nothing")
  expect verdict(tab) == "Nothing to write" and tab.is_disabled("Add clause")
  tab.click("Add setting")
  expect complaint(tab) == "Give the setting a name."
  tab.type("Name", " Bus limit ")
  tab.type("Kind", "Voltage")
  expect complaint(tab) == "Enter the lowest and the highest value."
  tab.type("Highest value", "-1")
  expect complaint(tab) == "The lowest value is above the highest."
  tab.type("Highest value", "48")
  expect complaint(tab) == "Give Bus limit a current and a desired value."
  tab.type("Current value", "24")
  tab.type("Desired value", "48.5")
  expect complaint(tab) == "Bus limit takes 0 to 48 V, in steps of 0.1 V."
  enter(tab, "Desired value", "36.5")
  expect writes(tab) == ["Bus limit 24 V → 36.5 V"]
}

test "a number's range and values may end in a point and zeros" {
  tab = open_example("Start from nothing")
  tab.click("Add setting")
  tab.type("Name", "Gain")
  tab.type("Kind", "Number")
  tab.type("Lowest value", "-2.0")
  tab.type("Highest value", "20.0")
  tab.type("Current value", "-1.00")
  enter(tab, "Desired value", "10.0")
  expect tab.texts(css(".name")) == ["Gain -2 to 20"] and writes(tab) == ["Gain -1 → 10"]
}

test "a mode is given options of its own, and a name that isn't taken" {
  tab = open_page()
  tab.click("Add setting")
  tab.type("Name", "drive")
  tab.type("Kind", "Mode")
  enter(tab, "Options", "Coasting")
  tab.type("Current value", "Running")
  tab.type("Desired value", "Coasting")
  expect complaint(tab) == "There's already a setting called Drive."
  enter(tab, "Name", "Fan")
  expect writes(tab).has("Fan Running → Coasting")
}

test "a name isn't made new by a space that the page wouldn't show" {
  tab = open_page()
  tab.click("Edit Target speed")
  tab.type("Name", "Max  speed")
  expect complaint(tab) == "There's already a setting called Max speed."
}

test "clauses follow a renamed mode and its reordered options" {
  tab = open_page()
  tab.click("Edit Drive")
  tab.type("Name", "Motor")
  tab.click("Remove: Stopped")
  expect complaint(tab) == "A mode needs at least two options, all different."
  enter(tab, "Options", "Coasting")
  expect complaint(tab) == "A clause still uses the option Stopped."
  enter(tab, "Options", "Stopped")
  tab.click("Save")
  expect sentences(tab)[4] == "Commutation changes only while Motor is Stopped"
  expect writes(tab).has("Motor Running → Stopped")
}

test "a setting keeps its kind while clauses use it" {
  tab = open_page()
  tab.click("Edit Max speed")
  tab.type("Kind", "Current")
  expect complaint(tab) == "Its kind can't change while it's used by C1, C3 and C4."
  tab.click("Cancel")
  expect tab.is_disabled("Undo")
}

test "a deleted setting takes its clauses, and the others keep their meaning" {
  tab = open_example("Hoist brake")
  before = sentences(tab)
  tab.click("Edit Drive")
  tab.click("Delete, with C2 and C3")
  expect sentences(tab) == [before[0], before[3]]
  expect tab.value("Desired Hold current") == "4.5"
}

test "a clause's dialog closes if another tab deletes a setting that it shows" {
  (first, second) = (open_page(), open_page())
  first.click("Edit C2")
  second.click("Edit Rated current")
  second.click("Delete, with C2")
  expect verdict(first) == "Loads in 7 writes" and first.count(css("dialog")) == 0
}

test "saved work in which two settings have one name is kept, and can be put right" {
  tab = open_problem(Problem { settings: [dial("Gain", 0, 1), dial("gain", 0, 2)] })
  tab.click("Edit gain")
  expect complaint(tab) == "There's already a setting called Gain."
  enter(tab, "Name", "Filter")
  expect writes(tab) == ["Gain 0 → 1", "Filter 0 → 2"]
}
