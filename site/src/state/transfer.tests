import json
import test_tabs { css }
import ../driving { choose_file, open_example, open_page, sentences, settle, verdict }
import ../rules/examples { Example }

with test_tabs

test "a saved file opens as it was" {
  tab = open_example("Hoist brake")
  before = sentences(tab)
  tab.click("Download")
  tab.click("Undo")
  choose_file(tab, tab.downloads()[0].body)
  expect sentences(tab) == before and verdict(tab) == "No order exists"
}

test "a damaged file is turned down, and changes nothing" {
  tab = open_page()
  good = json.encode(Example.hoist.problem())
  damaged = [
    good.replace(`"locked":1`, `"locked":9`),
    good.replace(`"locked"`, `"lock"`),
    good.replace(`"desired":45`, `"desired":401`),
    good.replace("Released", "Engaged"),
  ]

  for count, text in damaged {
    choose_file(tab, text)
    expect tab.count(css(".toast[data-kind=error]")) == count + 1 and tab.is_disabled("Undo")
  }
}

test "a file is turned down if its order wouldn't say which setting to write" {
  tab = open_page()
  good = json.encode(Example.hoist.problem())
  choose_file(tab, good.replace("Peak current", "Hold current"))
  expect tab.is_visible("That file wasn't opened. There's already a setting called Hold current.")
  choose_file(tab, good.replace("Peak current", ""))
  expect tab.is_visible("That file wasn't opened. Every setting needs a name.")
  expect tab.is_disabled("Undo")
}

test "the order is copied as numbered lines" {
  tab = open_page()
  tab.click("Copy the order")
  settle()
  lines = (tab.copied() else "").lines()
  expect lines.size == 8
    and lines[0] == "1. Target speed → 0 rpm"
    and lines[4] == "5. Rated current → 7.5 A"
}

test "the page says so if what was saved can't be read" {
  tab = open_page()
  expect not tab.is_visible(css(".unreadable"))
  tab.store(:local, "problem", "scrambled")
  tab.reload()
  expect tab.is_visible(css(".unreadable"))
}
