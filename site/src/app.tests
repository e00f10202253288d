import test_tabs { css }
import ./driving { open_example, open_page, verdict, writes }

with test_tabs

test "the first screen has an order for the conveyor" {
  tab = open_page()
  expect verdict(tab) == "Loads in 8 writes"
  expect tab.has_text(css(".banner"), "That's 5 changes, and 3 more for detours.")
  expect writes(tab) == [
    "Target speed 1500 rpm → 0 rpm",
    "Drive Running → Stopped",
    "Commutation Six-step → Vector",
    "Drive Stopped → Running",
    "Rated current 12 A → 7.5 A",
    "Peak current 20 A → 10 A",
    "Max speed 3000 rpm → 5000 rpm",
    "Target speed 0 rpm → 4200 rpm",
  ]
}

test "a search that stops at its limit says so, and can be taken further" {
  tab = open_example("Fan skip band")
  expect verdict(tab) == "The search stopped at its limit"
  expect tab.texts(css(".banner p"))
    == ["It reached 100 values to try for a setting. An order may still exist."]
  expect writes(tab) == [] and not tab.screen().contains("No order")
  tab.click("Search further")
  expect verdict(tab) == "Loads in 60 writes"
}

test "a finished search says that there's no order" {
  expect verdict(open_example("Hoist brake")) == "No order exists"
}

test "an old verdict is never shown for a new problem" {
  tab = open_example("Hoist brake")
  tab.click("Examples")
  tab.click("Pump speed window")
  expect tab.texts(css(".banner h3")) == ["Searching…"]
  expect verdict(tab) == "Loads in 8 writes"
}
