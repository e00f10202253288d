import random
import test_tabs { BrowserTab, css }
import ../driving { enter, open_example, open_page, verdict, writes }

with test_tabs

test "the table shows each setting's range and both of its values" {
  tab = open_page()
  expect tab.texts(css(".name"))[3..5] == ["Max speed 0 to 6000 rpm", "Peak current 0 to 40 A"]
  expect tab.value("Current Rated current") == "12" and tab.value("Desired Rated current") == "7.5"
  expect tab.value("Current Commutation") == "Six-step"
    and tab.value("Desired Commutation") == "Vector"
  expect tab.count(css(".changed")) == 5
}

test "new desired values get a new order" {
  tab = open_page()
  enter(tab, "Desired Max speed", "4000")
  enter(tab, "Desired Target speed", "3800")
  enter(tab, "Desired Peak current", "20")
  enter(tab, "Current Rated current", "7.5")
  tab.type("Desired Commutation", "Six-step")
  expect writes(tab) == ["Max speed 3000 rpm → 4000 rpm", "Target speed 1500 rpm → 3800 rpm"]
}

test "values that break a clause are named, and get no order" {
  tab = open_page()
  enter(tab, "Current Rated current", "20.1")
  enter(tab, "Desired Target speed", "4801")
  expect verdict(tab) == "These values aren't valid" and writes(tab) == []
  expect tab.has_text(css(".banner"), "The current values break C2. The desired values break C1.")
}

test "an entry that the setting can't hold is turned down, with the reason" {
  tab = open_page()
  for typed in ["40.1", "-1", "7.55", "lots", ""] {
    enter(tab, "Desired Rated current", typed)
    expect tab.is_visible(
      "“{typed}” wasn't entered. Rated current takes 0 to 40 A, in steps of 0.1 A."
    )
    expect tab.value("Desired Rated current") == "7.5" and tab.is_disabled("Undo")
  }
}

test "a speed may end in a point and zeros, but in nothing finer" {
  tab = open_page()
  for typed in ["4500.5", "4500.01"] {
    enter(tab, "Desired Target speed", typed)
    expect tab.is_visible(
      "“{typed}” wasn't entered. Target speed takes 0 to 6000 rpm, in steps of 1 rpm."
    )
    expect tab.value("Desired Target speed") == "4200" and tab.is_disabled("Undo")
  }

  enter(tab, "Desired Target speed", "4500.0")
  expect tab.value("Desired Target speed") == "4500"
  expect writes(tab).last_where(write => write.starts_with("Target speed"))
    == "Target speed 300 rpm → 4500 rpm"
}

test "the conveyor can't be retuned if it may not stop" {
  tab = open_page()
  tab.click("Drive may detour")
  expect verdict(tab) == "No order exists"
}

test "the way back has its own order" {
  tab = open_page()
  tab.click("Plan the way back")
  expect tab.value("Current Max speed") == "5000" and tab.value("Desired Max speed") == "3000"
  expect writes(tab).has("Commutation Vector → Six-step")
}

test "changes and opened examples can be undone and redone" {
  tab = open_example("Pump speed window")
  enter(tab, "Desired Max speed", "3900")
  tab.click("Undo")
  expect tab.value("Desired Max speed") == "3800"
  tab.press("ctrl+z")
  expect tab.value("Desired Max speed") == "5000" and tab.is_disabled("Undo")
  tab.click("Redo")
  tab.press("ctrl+shift+z")
  expect tab.value("Desired Max speed") == "3900"
}

const rated_field = "Desired Rated current"

// The desired Rated current as the table shows it, and as the order writes it.
fn rated_amps(tab: BrowserTab) -> (Text, Text) {
  write = writes(tab).first_where(it => it.starts_with("Rated current")) else "missing"
  (tab.value(rated_field), write.replace("Rated current 12 A → ", "").replace(" A", ""))
}

test "Undo and Redo work from a value's field, once what's typed there has been put back" {
  tab = open_page()
  enter(tab, rated_field, "6")
  tab.press("ctrl+z")
  expect rated_amps(tab) == ("7.5", "7.5") and tab.is_focused(rated_field)
  tab.press("ctrl+shift+z")
  expect rated_amps(tab) == ("6", "6")
  tab.type(rated_field, "9")
  tab.press("ctrl+z")
  expect rated_amps(tab) == ("6", "6")
  tab.press("ctrl+z")
  expect rated_amps(tab) == ("7.5", "7.5")
  tab.reload()
  expect rated_amps(tab) == ("7.5", "7.5")
}

test "Undo and Redo work after an entry that was turned down, and from a mode's list" {
  tab = open_page()
  for typed in ["6", "41"] { enter(tab, rated_field, typed) }
  expect rated_amps(tab) == ("6", "6")
  tab.press("ctrl+z")
  expect rated_amps(tab) == ("7.5", "7.5")

  drive = "Desired Drive"
  tab.type(drive, "Stopped")
  expect verdict(tab) == "Loads in 7 writes" and tab.is_focused(drive)
  tab.press("ctrl+z")
  expect verdict(tab) == "Loads in 8 writes" and tab.value(drive) == "Running"
  tab.press("ctrl+shift+z")
  expect verdict(tab) == "Loads in 7 writes" and tab.value(drive) == "Stopped"
}

type Key = digit | enter | undo | redo | leave_and_return

test "whatever keys are pressed in a field, it agrees with the order unless she's typing there" {
  set_time_limit(120s)
  var rng = random.new(u64(each(0..3)))
  tab = open_page()
  tab.focus(rated_field)
  var entered: List<Text> = ["7.5"], at = 0, typed: Text? = none
  for _ in 0..30 {
    key = Key.all[rng.below(Key.all.size)]
    match key {
      :digit => {
        digit = "{rng.between(5, 7)}"
        tab.press("ctrl+a")
        tab.press(digit)
        typed = if digit == entered[at] { none } else { digit }
      }
      :enter => tab.press("enter")
      :undo => tab.press("ctrl+z")
      :redo => tab.press("ctrl+shift+z")
      :leave_and_return => for it in ["tab", "shift+tab"] { tab.press(it) }
    }

    if key is :enter | :leave_and_return and typed is some(text) {
      entered = entered[..=at] + [text]
      at += 1
    }

    if key == :undo and typed is none { at = max(at - 1, 0) }
    if key == :redo { at = min(at + 1, entered.size - 1) }
    if key != :digit { typed = none }
    expect rated_amps(tab) == (typed else entered[at], entered[at])
  }
}

test "a dialog's field keeps the browser's undo, which never reaches the table behind it" {
  tab = open_page()
  enter(tab, rated_field, "6")
  tab.click("Edit Peak current")
  tab.focus("Name")
  for key in ["end", "x"] { tab.press(key) }
  expect tab.value("Name") == "Peak currentx"
  for _ in 0..3 { tab.press("ctrl+z") }
  expect tab.value("Name") == "Peak current"
  tab.click("Cancel")
  expect rated_amps(tab) == ("6", "6")
}

test "work outlasts a reload, and Undo can't erase another tab's" {
  (first, second) = (open_page(), open_page())
  enter(first, "Desired Max speed", "5500")
  enter(second, "Desired Peak current", "9")
  expect first.value("Desired Peak current") == "9" and first.is_disabled("Undo")
  first.reload()
  expect first.value("Desired Max speed") == "5500"
}
