import test_tabs { BrowserTab, css }
import ../driving { open_page, settle }

with test_tabs

test "each write says what it waited for, and detours are marked" {
  tab = open_page()
  expect tab.texts(css(".step .reason")) == [
    "needs step 1, for C6",
    "needs step 2, for C5",
    "needs step 5, for C2",
    "needs step 6, for C3",
    "needs step 7, for C1",
  ]
  expect tab.texts(css(".step:has(.reason) .count")) == ["2", "3", "6", "7", "8"]
  expect tab.texts(css(".step:has(.badge) .count")) == ["1", "2"]
}

// A coordinate of one of the three level lines in Target speed's lane, which comes after the nine
// columns and two other lanes.
fn target_speed(tab: BrowserTab, hold: Int, name: Str) -> Int? {
  text = try tab.attribute(css(".lane:nth-of-type(12) .hold:nth-of-type({hold}) .level"), name)
  (try text.replace("%", "").to_float()).round().to_int()
}

test "the trace draws each value over the columns in which it's held" {
  tab = open_page()
  expect tab.texts(css(".lane text")).join(" ")
    == "Running Stopped Running Six-step Vector 1500 300 4200 3000 5000 20 10 12 7.5"
  expect tab.texts(css(".hold.detour text")) == ["Stopped", "300"]
  expect [1, 2, 3].filter_map(hold => target_speed(tab, hold, "x1")) == [0, 11, 89]
  expect [1, 2, 3].filter_map(hold => target_speed(tab, hold, "x2")) == [11, 89, 100]
  expect [1, 2, 3].filter_map(hold => target_speed(tab, hold, "y1")) == [136, 141, 123]
}

test "a step shows the configuration after it, even once the order has shrunk" {
  tab = open_page()
  expect tab.texts(css(".readout span"))
    == ["Running", "Six-step", "1500 rpm", "3000 rpm", "20 A", "12 A"]
  tab.click(css(".steps li:nth-of-type(3) button"))
  expect tab.texts(css(".readout span"))
    == ["Stopped", "Vector", "300 rpm", "3000 rpm", "20 A", "12 A"]
  tab.click(css(".steps li:nth-of-type(8) button"))
  tab.click("C5 is on")
  settle()
  expect tab.is_visible("After write 5")
}
