import json
import test_tabs { css }
import ../driving {
  choose_example, choose_file, flip_mark, limit, limits, marked, open_example, open_page, sentences,
  settle, untick, verdict,
}
import ../rules/examples { Example }

with test_tabs

test "a saved file opens as it was" {
  tab = open_example("Hoist brake")
  before = sentences(tab)
  tab.click("Download")
  tab.click("Undo")
  choose_file(tab, tab.downloads()[0].body)
  expect sentences(tab) == before and verdict(tab) == "No order exists"
}

test "a damaged file is turned down, and changes nothing" {
  tab = open_page()
  good = json.encode(Example.hoist.problem())
  damaged = [
    good.replace(`"locked":1`, `"locked":9`),
    good.replace(`"locked"`, `"lock"`),
    good.replace(`"desired":45`, `"desired":401`),
    good.replace("Released", "Engaged"),
  ]

  for count, text in damaged {
    choose_file(tab, text)
    expect tab.count(css(".toast[data-kind=error]")) == count + 1 and tab.is_disabled("Undo")
  }
}

test "a file is turned down if its order wouldn't say which setting to write" {
  tab = open_page()
  good = json.encode(Example.hoist.problem())
  choose_file(tab, good.replace("Peak current", "Hold current"))
  expect tab.is_visible("That file wasn't opened. There's already a setting called Hold current.")
  choose_file(tab, good.replace("Peak current", ""))
  expect tab.is_visible("That file wasn't opened. Every setting needs a name.")
  expect tab.is_disabled("Undo")
}

test "a file is turned down if its names or options differ only by characters that don't show" {
  tab = open_page()
  good = json.encode(Example.conveyor.problem())
  for count, (text, reason) in [
    (good.replace("Peak current", "Rated current\u{200b}"), "There's already a setting called"),
    (good.replace("Peak current", "Rated\u{ad} current"), "There's already a setting called"),
    (good.replace("Peak current", "\u{200b}"), "Every setting needs a name."),
    (good.replace("Stopped", "On").replace("Running", "On\u{200b}"), "reads like another"),
  ] {
    choose_file(tab, text)
    errors = tab.texts(css(".toast[data-kind=error]"))
    expect errors.size == count + 1 and errors.any(error => error.contains(reason))
    expect tab.is_disabled("Undo")
  }
}

test "the order is copied as numbered lines" {
  tab = open_page()
  tab.click("Copy the order")
  settle()
  lines = (tab.copied() else "").lines()
  expect lines.size == 8
    and lines[0] == "1. Target speed → 300 rpm"
    and lines[4] == "5. Rated current → 7.5 A"
}

test "the page says so if what was saved can't be read" {
  tab = open_page()
  expect not tab.is_visible(css(".unreadable"))
  tab.store(:local, "problem", "scrambled")
  tab.reload()
  expect tab.is_visible(css(".unreadable"))
}

test "limits outlast a reload, the way back and a download, and are undone like any edit" {
  tab = open_page()
  untick(tab, "Drive", ["Stopped"])
  limit(tab, "Target speed", lowest: "500")
  both: List<Text> = ["Detour only through Running", "Detour no lower than 500 rpm"]
  tab.click("Undo")
  expect limits(tab) == both[..1]
  tab.click("Redo")
  tab.reload()
  expect limits(tab) == both
  tab.click("Plan the way back")
  expect limits(tab) == both

  choose_example(tab, "Hoist brake")
  tab.click("Download and replace")
  expect limits(tab) == []
  choose_file(tab, tab.downloads()[0].body)
  expect limits(tab) == both and verdict(tab) == "No order exists"
}

// As the page wrote it before there were limits.
const older_file = `{"settings":[{"name":"Target speed","kind":"speed","options":[],"low":-6000,`
  + `"high":6000,"current":1500,"desired":1500,"may_detour":true},{"name":"Commutation",`
  + `"kind":"mode","options":["Six-step","Vector"],"low":0,"high":1,"current":0,"desired":1,`
  + `"may_detour":false}],"clauses":[{"conditions":[],"locked":1,"needs":[{"setting":0,`
  + `"relation":"at_most","amount":300}],"is_on":true}]}`

test "an older file, and older saved work, open with no limits" {
  tab = open_page()
  if each(true, false) {
    choose_file(tab, older_file)
  } else {
    tab.store(:local, "problem", older_file)
    tab.reload()
  }

  expect verdict(tab) == "Loads in 3 writes" and limits(tab) == []
}

test "a file whose limits can't be kept is turned down with the reason" {
  tab = open_page()
  (speed, mode) = (`"may_detour":true`, `"may_detour":false`)
  for (setting, written, reason) in [
    (speed, `"lowest":700,"highest":600`, "the lower detour limit is above the higher"),
    (speed, `"highest":7000`, "a detour limit is outside the setting's range"),
    (speed, `"lowest":-6001`, "a detour limit is outside the setting's range"),
    (speed, `"unticked":[0]`, "a mode's detours are limited by ticks"),
    (mode, `"lowest":1`, "a mode's detours are limited by ticks"),
    (mode, `"unticked":[2]`, "a detour limit is outside the setting's range"),
    (mode, `"unticked":[1,0]`, "a mode has no option ticked to detour through"),
  ] {
    choose_file(tab, older_file.replace(setting, "{setting},\"limits\":\{{written}}"))
    expect tab.texts(css(".toast[data-kind=error]")).join("").contains(reason)
    expect tab.is_disabled("Undo")
    tab.reload()
  }
}

// As the page wrote it when there were limits, but no mark.
const unmarked_file = older_file
  .replace(`"may_detour":true`, `"may_detour":true,"limits":{"highest":250,"unticked":[]}`)
  .replace(`"may_detour":false`, `"may_detour":false,"limits":{"unticked":[]}`)

test "a file or saved work from before there was a mark opens with none" {
  tab = open_page()
  flip_mark(tab, "Drive")
  text: Text = each(older_file, unmarked_file)
  if each(true, false) {
    // An example that has been marked is work of her own.
    choose_file(tab, text)
    tab.click("Replace")
  } else {
    tab.store(:local, "problem", text)
    tab.reload()
  }

  expect verdict(tab) == "Loads in 3 writes" and marked(tab) == []
}

test "a file whose mark is on no setting is turned down with the reason" {
  tab = open_page()
  choose_file(tab, older_file.replace(`"clauses"`, `"marked":2,"clauses"`))
  expect tab.texts(css(".toast[data-kind=error]"))
    .join("")
    .contains("the setting to write last doesn't exist")
  expect tab.is_disabled("Undo")
  choose_file(tab, older_file.replace(`"clauses"`, `"marked":1,"clauses"`))
  expect marked(tab) == ["Commutation"]
}
