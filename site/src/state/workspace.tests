import json
import test_tabs { BrowserTab, css }
import ../driving { choose_example, choose_file, open_page, open_problem, sentences, verdict }
import ../rules/files { text_of }
import ../rules/samples { my_work }
import ../rules/wording { sentence }

with test_tabs

const notice = "Another tab changed the settings or clauses, so nothing was replaced."

fn is_asking(tab: BrowserTab) -> Bool { tab.is_visible("Replace your settings and clauses?") }

// Whether a problem is both on the page and saved.
fn holds(tab: BrowserTab, expected: Problem) -> Bool {
  sentences(tab) == expected.clauses.map(clause => sentence(clause, expected.settings))
    and json.try_decode<Problem>(tab.stored(:local, "problem") else "") == expected
}

fn my_work_without_c3() -> Problem {
  var changed = my_work()
  changed.clauses[2].is_on = false
  changed
}

test "an example or a fresh start replaces her work only once she agrees" {
  tab = open_problem(my_work())
  choose_example(tab, "Hoist brake")
  expect is_asking(tab)
  expect tab.texts(css("dialog button")) == ["Cancel", "Download and replace", "Replace"]
  tab.click("Cancel")
  expect not is_asking(tab) and tab.is_disabled("Undo")
  tab.reload()
  expect holds(tab, my_work())

  choose_example(tab, "Start from nothing")
  expect is_asking(tab)
  tab.press("escape")
  expect not is_asking(tab) and holds(tab, my_work())

  choose_example(tab, "Hoist brake")
  tab.click("Replace")
  expect not is_asking(tab) and holds(tab, Example.hoist.problem()) and tab.downloads().is_empty()
  tab.click("Undo")
  expect holds(tab, my_work())
}

test "work that's downloaded as it's replaced opens again, with no needless question" {
  tab = open_problem(my_work())
  choose_file(tab, text_of(Example.pump.problem()))
  tab.click("Download and replace")
  expect holds(tab, Example.pump.problem()) and tab.downloads().size == 1
  downloaded = tab.downloads()[0].body
  tab.reload()
  for _ in 0..2 {
    choose_file(tab, downloaded)
    expect not is_asking(tab) and holds(tab, my_work())
  }

  choose_file(tab, "scrambled")
  expect tab.count(css(".toast[data-kind=error]")) == 1
  expect not is_asking(tab) and holds(tab, my_work())
}

test "an example is replaced without a question, until she has changed it" {
  tab = open_page()
  for example in [Example.hoist, Example.pump] {
    choose_example(tab, example.title)
    expect not is_asking(tab) and holds(tab, example.problem())
  }

  tab.click("Min speed may detour")
  tab.reload()
  choose_example(tab, "Hoist brake")
  expect is_asking(tab)
}

test "the question closes if another tab changes the work" {
  (first, second) = (open_problem(my_work()), open_page())
  choose_example(first, "Hoist brake")
  expect is_asking(first)
  second.click("C3 is on")
  for tab in [first, second] {
    expect verdict(tab) == "Loads in 3 writes" and holds(tab, my_work_without_c3())
  }

  expect not is_asking(first) and first.is_visible(notice) and not second.is_visible(notice)
}

// What the page may hold, or a file. The last four are her own, though three of them are only one
// edit away from the example.
type Work = nothing | hoist | renamed | other_value | no_clauses | mine

fn Work.problem(self) -> Problem {
  var hoist = Example.hoist.problem()
  match self {
    :nothing => return Problem {}
    :mine => return my_work()
    :hoist => {}
    :renamed => hoist.settings[0].name = "Winch"
    :other_value => hoist.settings[4].desired += 1
    :no_clauses => hoist.clauses.clear()
  }

  hoist
}

type Reply = cancel | escape | reload | download_and_replace | replace

fn reply_with(tab: BrowserTab, reply: Reply) {
  match reply {
    :cancel => tab.click("Cancel")
    :escape => tab.press("escape")
    :reload => tab.reload()
    :download_and_replace => tab.click("Download and replace")
    :replace => tab.click("Replace")
  }
}

// Opens something over the `present` work, once for each reply if there's a question to reply to.
fn try_opening(tab: BrowserTab, present: Work, opened: Work, choose: fn()) {
  is_at_risk = present is not :nothing | :hoist and present != opened
  for reply in Reply.all {
    earlier = tab.downloads().size
    choose()
    expect is_asking(tab) == is_at_risk
    if is_at_risk {
      expect holds(tab, present.problem())
      reply_with(tab, reply)
    }

    downloads = tab.downloads()[earlier..].map(file => file.body.utf8_lossy())
    is_download = is_at_risk and reply == :download_and_replace
    expect downloads == if is_download { [text_of(present.problem())] } else { [] }
    if present != opened and (not is_at_risk or reply is :download_and_replace | :replace) {
      expect holds(tab, opened.problem())
      tab.click("Undo")
    }

    expect not is_asking(tab) and holds(tab, present.problem()) and tab.is_disabled("Undo")
    if not is_at_risk { return }
  }
}

test "whatever is opened over whatever work, hers goes only if she agrees, and Undo restores it" {
  set_time_limit(240s)
  present = Work.all[each(0..Work.all.size)]
  tab = open_problem(present.problem())
  try_opening(tab, present, :nothing, () => choose_example(tab, "Start from nothing"))
  try_opening(tab, present, :hoist, () => choose_example(tab, "Hoist brake"))
  for opened in [Work.renamed, Work.mine] {
    try_opening(tab, present, opened, () => choose_file(tab, text_of(opened.problem())))
  }
}

// A tab hears of another's save a moment late, or later still if it's frozen.
fn change_unheard(tab: BrowserTab, changed: Problem) {
  tab.store(:local, "problem", json.encode(changed), is_heard: false)
}

test "a tab that still shows an example asks about work that it hadn't heard of" {
  tab = open_page()
  change_unheard(tab, my_work())
  choose_example(tab, "Hoist brake")
  expect is_asking(tab) and holds(tab, my_work())
}

test "her answer doesn't cover a change that the tab hadn't heard of" {
  tab = open_problem(my_work())
  choose_example(tab, "Hoist brake")
  change_unheard(tab, my_work_without_c3())
  tab.click(each("Replace", "Download and replace"))
  expect not is_asking(tab) and tab.is_visible(notice) and holds(tab, my_work_without_c3())
  expect tab.downloads().is_empty()
}

test "work that the browser had no room to save is asked about too, and can be downloaded" {
  tab = open_problem(Example.pump.problem())
  tab.set_storage_full(true)
  tab.click("C3 is on")
  choose_example(tab, "Hoist brake")
  tab.click("Download and replace")
  expect tab.downloads()[0].body.contains(`"is_on": false`) and verdict(tab) == "No order exists"
}

test "the Undo key doesn't change the work behind the question" {
  tab = open_problem(my_work())
  tab.click("C3 is on")
  choose_example(tab, "Hoist brake")
  tab.press("ctrl+z")
  expect is_asking(tab) and holds(tab, my_work_without_c3())
}
