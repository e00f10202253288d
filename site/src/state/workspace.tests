import json
import test_tabs { BrowserTab, css }
import ../driving { choose_example, choose_file, open_page, open_problem, sentences, verdict }
import ../rules/files { text_of }
import ../rules/samples { my_work }
import ../rules/wording { sentence }

with test_tabs

const notice = "Another tab changed the settings or clauses, so nothing was replaced."

fn is_asking(tab: BrowserTab) -> Bool { tab.is_visible("Replace your settings and clauses?") }

// Whether a problem is both on the page and saved.
fn holds(tab: BrowserTab, expected: Problem) -> Bool {
  sentences(tab) == expected.clauses.map(clause => sentence(clause, expected.settings))
    and json.try_decode<Problem>(tab.stored(:local, "problem") else "") == expected
}

fn my_work_without_c3() -> Problem {
  var changed = my_work()
  changed.clauses[2].is_on = false
  changed
}

test "an example or a fresh start replaces her work only once she agrees" {
  tab = open_problem(my_work())
  choose_example(tab, "Hoist brake")
  expect is_asking(tab)
  expect tab.texts(css("dialog button")) == ["Cancel", "Download and replace", "Replace"]
  tab.click("Cancel")
  expect not is_asking(tab) and tab.is_disabled("Undo")
  tab.reload()
  expect holds(tab, my_work())

  choose_example(tab, "Start from nothing")
  expect is_asking(tab)
  tab.press("escape")
  expect not is_asking(tab) and holds(tab, my_work())

  choose_example(tab, "Hoist brake")
  tab.click("Replace")
  expect not is_asking(tab) and holds(tab, Example.hoist.problem()) and tab.downloads().is_empty()
  tab.click("Undo")
  expect holds(tab, my_work())
}

test "work that's downloaded as it's replaced opens again, with no needless question" {
  tab = open_problem(my_work())
  choose_file(tab, text_of(Example.pump.problem()))
  tab.click("Download and replace")
  expect holds(tab, Example.pump.problem()) and tab.downloads().size == 1
  downloaded = tab.downloads()[0].body
  tab.reload()
  for _ in 0..2 {
    choose_file(tab, downloaded)
    expect not is_asking(tab) and holds(tab, my_work())
  }

  choose_file(tab, "scrambled")
  expect tab.count(css(".toast[data-kind=error]")) == 1
  expect not is_asking(tab) and holds(tab, my_work())
}

test "an example is replaced without a question, until she has changed it" {
  tab = open_page()
  for example in [Example.hoist, Example.pump] {
    choose_example(tab, example.title)
    expect not is_asking(tab) and holds(tab, example.problem())
  }

  tab.click("Min speed may detour")
  tab.reload()
  choose_example(tab, "Hoist brake")
  expect is_asking(tab)
}

test "the question closes if another tab changes the work" {
  (first, second) = (open_problem(my_work()), open_page())
  choose_example(first, "Hoist brake")
  expect is_asking(first)
  second.click("C3 is on")
  for tab in [first, second] {
    expect verdict(tab) == "Loads in 3 writes" and holds(tab, my_work_without_c3())
  }

  expect not is_asking(first) and first.is_visible(notice) and not second.is_visible(notice)
}
