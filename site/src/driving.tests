// Steps and questions that the page tests share.
import json
import test_tabs { BrowserTab, css, open_blank_tab, open_tab, role, wait }
import ./rules/problem { Problem }

// Lets the search finish.
pub fn settle() { wait(100ms) }

pub fn open_page() -> BrowserTab {
  tab = open_tab("/")
  settle()
  tab
}

pub fn choose_example(tab: BrowserTab, title: Str) {
  tab.click("Examples")
  tab.click(title)
  settle()
}

pub fn choose_file(tab: BrowserTab, contents: [u8]) {
  tab.add_file("chosen.json", "application/json", contents)
  tab.type("Open", "chosen.json")
  settle()
}

pub fn open_example(title: Str) -> BrowserTab {
  tab = open_page()
  choose_example(tab, title)
  tab
}

pub fn open_problem(problem: Problem) -> BrowserTab {
  tab = open_blank_tab()
  tab.store(:local, "problem", json.encode(problem))
  tab.visit("/")
  settle()
  tab
}

pub fn verdict(tab: BrowserTab) -> Text {
  settle()
  tab.texts(css(".banner h3")).join("")
}

pub fn writes(tab: BrowserTab) -> List<Text> {
  settle()
  tab.texts(css(".steps .write"))
}

pub fn enter(tab: BrowserTab, field: Str, text: Str) {
  tab.type(field, text)
  tab.press("enter")
}

pub fn sentences(tab: BrowserTab) -> List<Text> { tab.texts(css(".clause .sentence")) }

// Enters a setting's detour limits in its dialog.
pub fn limit(tab: BrowserTab, name: Str, lowest: Str = "", highest: Str = "") {
  tab.click("Edit {name}")
  tab.type("Detour no lower than", lowest)
  tab.type("Detour no higher than", highest)
  tab.click("Save")
  settle()
}

pub fn untick(tab: BrowserTab, name: Str, options: [Str]) {
  tab.click("Edit {name}")
  for option in options { tab.click(role(:checkbox, option)) }
  tab.click("Save")
  settle()
}

// The detour limits that the table shows.
pub fn limits(tab: BrowserTab) -> List<Text> { tab.texts(css(".name .limits")) }

// Flips "Write this setting last" in a setting's dialog.
pub fn flip_mark(tab: BrowserTab, name: Str) {
  tab.click("Edit {name}")
  tab.click("Write this setting last")
  tab.click("Save")
  settle()
}

// The settings that the table shows with "Write last".
pub fn marked(tab: BrowserTab) -> List<Text> {
  expect tab.texts(css(".name .badge")).all(text => text == "Write last")
  tab.texts(css(".name:has(.badge) strong"))
}
