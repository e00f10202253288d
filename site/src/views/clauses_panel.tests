import test_tabs { BrowserTab, css }
import ../driving { open_page, sentences, verdict, writes }

with test_tabs

test "a clause that's switched off stops counting" {
  tab = open_page()
  tab.click("C5 is on")
  expect verdict(tab) == "Loads in 5 writes"
  tab.click("C5 is on")
  expect verdict(tab) == "Loads in 8 writes"
}

test "a setting that changes only while stopped is written between the stop and the restart" {
  tab = open_page()
  tab.click("Add clause")
  tab.type("Kind of clause", "Peak current changes only while…")
  tab.click("Save")
  expect sentences(tab)[6] == "Peak current changes only while Drive is Stopped"
  expect writes(tab).filter(write => write.starts_with("Drive") or write.starts_with("Peak"))
    == ["Drive Running → Stopped", "Peak current 20 A → 10 A", "Drive Stopped → Running"]
}

test "a clause is built from a condition, an offset and an alternative" {
  tab = open_page()
  tab.click("Add clause")
  tab.click("Add a condition")
  tab.type("Condition 1 relation", "is not")
  tab.type("Requirement 1 setting", "Peak current")
  tab.type("Requirement 1 relation", "≥")
  tab.type("Requirement 1 compared with", "Rated current")
  tab.type("Requirement 1 offset", "2.6")
  expect tab.texts(css(".preview .badge")) == ["Desired values break it"]
  tab.click("Add an alternative")
  tab.type("Requirement 2 setting", "Commutation")
  tab.type("Requirement 2 value", "Vector")
  expect tab.texts(css(".preview .badge")) == []
  tab.click("Save")
  expect sentences(tab)[6]
    == "When Drive is not Stopped, Peak current ≥ Rated current + 2.6 A or Commutation is Vector"
}

test "a clause's value and its offset may end in a point and zeros" {
  tab = open_page()
  tab.click("Add clause")
  tab.type("Requirement 1 setting", "Max speed")
  tab.type("Requirement 1 value", "5500.00")
  tab.click("Save")
  tab.click("Edit C1")
  tab.type("Requirement 1 offset", "-150.0")
  tab.click("Save")
  expect sentences(tab)[6] == "Max speed ≤ 5500 rpm"
  expect sentences(tab)[0] == "Target speed ≤ Max speed − 150 rpm"
}

test "an unfinished clause can't be saved, and Escape leaves no trace of it" {
  tab = open_page()
  tab.click("Add clause")
  tab.type("Requirement 1 setting", "Max speed")
  expect tab.is_visible("Enter a value to compare Max speed with.") and tab.is_disabled("Save")
  tab.type("Requirement 1 value", "12.5")
  tab.press("enter")
  expect tab.is_visible("“12.5” isn't a number of up to nine digits, in steps of 1 rpm.")
  tab.press("escape")
  expect sentences(tab).size == 6 and tab.is_disabled("Undo")
  tab.click("Add clause")
  expect tab.texts(css(".preview strong")) == ["Drive is Stopped"]
}

test "a value isn't kept as an offset, and the row that's removed is the one that was meant" {
  tab = open_page()
  tab.click("Edit C3")
  expect tab.is_disabled("Remove Requirement 1")
  tab.type("Condition 1 compared with", "Target speed")
  tab.click("Add an alternative")
  tab.click("Remove Requirement 1")
  tab.click("Save")
  expect sentences(tab)[2] == "When Max speed > Target speed, Drive is Stopped"
  expect tab.texts(css(".clause .badge")) == ["Current values break it", "Desired values break it"]
}

test "deleting a clause can be undone" {
  tab = open_page()
  before = sentences(tab)
  tab.click("Edit C6")
  tab.click("Delete")
  expect sentences(tab) == before[..5] and verdict(tab) == "Loads in 7 writes"
  tab.click("Undo")
  expect sentences(tab) == before
}

test "a dialog closes if another tab deletes what it's editing" {
  (first, second) = (open_page(), open_page())
  first.click("Edit C6")
  expect first.is_visible("Clause C6")
  second.click("Edit C6")
  second.click("Delete")
  expect verdict(first) == "Loads in 7 writes" and not first.is_visible("Clause C6")
}
