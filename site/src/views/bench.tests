import test_tabs { BrowserTab, css }
import ../driving { enter, flip_mark, limit, open_page, open_problem, settle, untick, verdict }
import ../rules/samples { restart, reversible }

with test_tabs

fn open_bench() -> BrowserTab {
  tab = open_page()
  tab.click("Try your own order")
  tab
}

fn move_up(tab: BrowserTab, row: Int) {
  tab.press_in(css(".bench li:nth-of-type({row}) button"), "space")
  tab.press("up")
  tab.press("space")
}

fn tally(tab: BrowserTab) -> Text {
  settle()
  tab.texts(css(".tally")).join("")
}

test "going down the table loads only one of the conveyor's changes" {
  tab = open_bench()
  expect tab.texts(css(".attempt .badge"))
    == ["rejected", "rejected", "rejected", "rejected", "accepted"]
  expect tab.texts(css(".attempt .tag")) == ["C5", "C1", "C3", "C4", "C2"]
  expect tally(tab)
    == "The controller accepts 1 of 5. That leaves Commutation at Six-step, "
      + "Target speed at 1500 rpm, Max speed at 3000 rpm and Peak current at 20 A."
}

test "a moved write is judged in its new place, and stays there while clauses change" {
  tab = open_bench()
  move_up(tab, 5)
  expect tally(tab).starts_with("The controller accepts 2 of 5.")
  tab.click("Answer")
  tab.click("C5 is on")
  settle()
  tab.click("Try your own order")
  expect tally(tab).starts_with("The controller accepts 3 of 5.")
}

test "the proposed order is accepted, until its stop is moved" {
  tab = open_bench()
  tab.click("Start from the answer")
  expect tally(tab) == "The controller accepts 8 of 8. It ends with exactly the desired values."
  move_up(tab, 3)
  expect tally(tab).starts_with("The controller accepts 5 of 8.")
}

test "the bench starts over when the settings change" {
  tab = open_bench()
  tab.click("Examples")
  tab.click("Fan skip band")
  expect tally(tab).starts_with("The controller accepts 0 of 2.")
}

fn arranged(tab: BrowserTab) -> List<Text> {
  settle()
  tab.click("Try your own order")
  tab.texts(css(".attempt strong"))
}

test "her order outlasts a Detour switch, and a slip that makes the values invalid" {
  tab = open_bench()
  move_up(tab, 5)
  hers = arranged(tab)
  expect hers[3] == "Rated current → 7.5 A"
  tab.click("Commutation may detour")
  expect arranged(tab) == hers
  enter(tab, "Desired Target speed", "5900")
  expect verdict(tab) == "These values aren't valid"
  enter(tab, "Desired Target speed", "4200")
  expect arranged(tab) == hers
}

test "her order outlasts new limits, which mark the detours that break them and reject nothing" {
  tab = open_bench()
  tab.click("Start from the answer")
  hers = arranged(tab)
  marked = css(".attempt:has(.badge.warning) strong")
  expect tab.texts(marked) == []

  // The desired values are outside these limits too, but they aren't detours.
  limit(tab, "Target speed", lowest: "500", highest: "600")
  expect arranged(tab) == hers and tab.texts(marked) == hers[..1]
  untick(tab, "Drive", ["Stopped"])
  tab.click("Drive may detour")
  expect arranged(tab) == hers and tab.texts(marked) == hers[..2]
  expect tab.texts(css(".attempt .badge.warning")) == ["outside your limits", "outside your limits"]
  expect tally(tab) == "The controller accepts 8 of 8. It ends with exactly the desired values."

  limit(tab, "Target speed", highest: "300")
  tab.click("Target speed may detour")
  expect arranged(tab) == hers and tab.texts(marked) == hers[1..2]
}

test "an order that her new limit rules out is still hers to try" {
  tab = open_problem(reversible())
  tab.click("Try your own order")
  tab.click("Start from the answer")
  limit(tab, "Target speed", lowest: "500")
  expect verdict(tab) == "No order exists"
  expect tab.texts(css(".attempt")) == [
    "Target speed → 300 rpm outside your limits accepted",
    "Commutation → Vector accepted",
    "Target speed → 1500 rpm accepted",
  ]
  expect tally(tab).starts_with("The controller accepts 3 of 3.")
}

test "her order outlasts a change of mark, until she starts from the answer again" {
  tab = open_problem(restart())
  tab.click("Try your own order")
  tab.click("Start from the answer")
  hers = arranged(tab)
  flip_mark(tab, "Drive")
  expect arranged(tab) == hers and hers[2] == "Drive → Running"
  expect tally(tab) == "The controller accepts 5 of 5. It ends with exactly the desired values."
  tab.click("Start from the answer")
  expect arranged(tab) == hers[..2] + hers[3..] + ["Drive → Running"]
  expect tally(tab).starts_with("The controller accepts 5 of 5.")
}

type Edit = value | way_back | name | deletion | new_clause | example | nothing

fn make(tab: BrowserTab, change: Edit) {
  match change {
    :value => enter(tab, "Desired Max speed", "5500")
    :way_back => tab.click("Plan the way back")
    :name => {
      tab.click("Edit Drive")
      enter(tab, "Name", "Motor")
    }
    :deletion => {
      tab.click("Edit Rated current")
      tab.click("Delete, with C2")
    }
    :new_clause => for button in ["Add clause", "Save"] { tab.click(button) }
    :example => for button in ["Examples", "Fan skip band"] { tab.click(button) }
    :nothing => for button in ["Examples", "Start from nothing"] { tab.click(button) }
  }
}

test "undoing an edit of any kind gives her back her order" {
  set_time_limit(120s)
  tab = open_bench()
  tab.click("Start from the answer")
  move_up(tab, 3)
  hers = arranged(tab)
  for change in Edit.all {
    make(tab, change)
    settle()
    tab.click("Undo")
    expect (change, arranged(tab)) == (change, hers)
  }
}
