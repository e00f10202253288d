import test_tabs { BoundingBox, BrowserTab, css }
import ../driving { open_example, open_page, open_problem, settle, verdict, writes }
import ../rules/examples { Example }
import ../rules/problem { Problem }
import ../rules/samples { dial, gantry, my_work, retune, reversible }
import ../rules/shorthand { always, lock, mode, speed, versus_value }

with test_tabs

// The position of the box whose side a part of an arrow touches, at the height `y`.
fn box_met(boxes: [BoundingBox], part: BoundingBox, y: F64) -> Size {
  met = boxes.find_where(box => {
    gap = min((part.x - box.x - box.width).abs(), (box.x - part.x - part.width).abs())
    gap <= 1.5 and box.y < y < box.y + box.height
  })

  met else panic("an arrow meets no box")
}

// Reads each arrow from where it's drawn, as its tail's box, its label and its head's box.
fn arrows(tab: BrowserTab) -> List<Text> {
  (titles, boxes) = (tab.texts(css(".party .title")), tab.bounding_boxes(css(".party")))
  (lines, heads) =
    (tab.bounding_boxes(css(".arrow > :first-child")), tab.bounding_boxes(css(".arrow polygon")))
  labels = tab.texts(css(".arrow"))
  List.filled_by(labels.size, at => {
    (line, head) = (lines[at], heads[at])
    (top, bottom, tip) = (line.y, line.y + line.height, head.y + head.height / 2.0)
    (start, end) = if tip > (top + bottom) / 2.0 { (top, bottom) } else { (bottom, top) }
    expect (end - tip).abs() <= 1.5
    "{titles[box_met(boxes, line, start)]} {labels[at]} {titles[box_met(boxes, head, tip)]}"
  })
}

test "the hoist's three changes are shown to wait in a circle" {
  tab = open_example("Hoist brake")
  expect tab.texts(css("figcaption strong")) == [
    "Drive, Brake and Hold current block one another. "
      + "Target speed blocks Drive, Brake and Hold current.",
  ]
  expect tab.texts(css(".party .change"))
    == ["Stopped → Running", "Engaged → Released", "0 A → 4.5 A", "600 rpm, may not detour"]
  expect arrows(tab)
    == ["Drive C3 Brake", "Drive C3 Target speed", "Brake C1 Hold current", "Hold current C2 Drive"]
  expect tab.texts(css(".circular")) == ["C3", "C1", "C2"]
  expect tab.is_visible("The closest you can get is to write Peak current → 14 A. But then:")
  expect tab.texts(css(".rejections li")) == [
    "Drive → Running is rejected by C3 When Drive is Running, Brake is Released or Target speed = 0 rpm",
    "Brake → Released is rejected by C1 Brake changes only while Hold current ≥ 3 A",
    "Hold current → 4.5 A is rejected by C2 When Drive is Stopped, Hold current ≤ 1 A",
  ]
}

test "a stop that's needed, and is itself rejected, is part of the circle" {
  tab = open_page()
  tab.click("Target speed may detour")
  settle()
  expect tab.is_visible("Commutation, Target speed, Max speed and Drive block one another.")
  expect arrows(tab) == [
    "Commutation C5 Drive",
    "Target speed C1 Max speed",
    "Max speed C4 Commutation",
    "Drive C6 Target speed",
  ]
}

test "a setting that may not move is named as the cause, and no circle is claimed" {
  tab = open_page()
  tab.click("Drive may detour")
  settle()
  expect tab.is_visible("Drive blocks Commutation, Target speed and Max speed.")
  expect tab.count(css(".circular")) == 0
}

test "two changes that each lock the other out are shown both ways round" {
  tab = open_problem(Problem {
    settings: [dial("Gain", 0, 1), dial("Filter", 0, 2)],
    clauses: [lock(0, versus_value(1, :equal, 0)), lock(1, versus_value(0, :equal, 0))],
  })

  expect tab.texts(css(".progress")) == [
    "The closest you can get is to write Gain → 1. But then:",
    "Or you could write Filter → 2. But then:",
  ]
  expect tab.texts(css("figcaption strong")) == ["Gain blocks Filter.", "Filter blocks Gain."]
}

test "a motor that can stop but never restart is followed to where it's stuck" {
  tab = open_problem(Problem {
    settings: [dial("Run", 1, 1, may_detour: true), dial("Mode", 0, 2)],
    clauses: [lock(1, versus_value(0, :equal, 0)), lock(0, versus_value(0, :above, 0))],
  })

  expect tab.texts(css(".progress"))
    == ["The closest you can get is to write Run → 0 and Mode → 2. But then:"]
  expect tab.texts(css("figcaption strong")) == ["Run is blocked by a clause about itself."]
}

test "a detour that a dead end never undoes is mild, and its box shows where that leaves it" {
  (target, top, rated) = (2, 3, 5)
  var problem = Example.conveyor.problem()
  problem.settings[target].low = each(-6000, 0)
  problem.clauses.push(lock(rated, versus_value(top, :at_most, 2000)))
  tab = open_problem(problem)
  expect verdict(tab) == "No order exists" and not tab.screen().contains("Milder")
  expect tab.texts(css(".progress")) == [
    "The closest you can get is to write Target speed → 300 rpm, Drive → Stopped, "
      + "Commutation → Vector and Drive → Running. But then:",
  ]
  expect tab.texts(css(".party .title"))[0] == "Target speed"
  expect tab.texts(css(".party .change"))[0] == "300 rpm → 4200 rpm"
  expect tab.texts(css("figcaption strong"))
    == ["Max speed, Peak current and Rated current block one another."]
  expect tab.texts(css(".ways-out button"))
    == ["Let Max speed detour · 9 writes", "Switch off C7 · 8 writes"]
}

test "each dead end's detour goes only as far as its own change needs" {
  (target, commutation, feedback) = (0, 1, 2)
  var problem = reversible()
  problem.settings.push(mode("Feedback", ["Hall", "Encoder"], 0, 1))
  problem.clauses += [
    lock(commutation, versus_value(feedback, :equal, 0)),
    lock(feedback, versus_value(target, :at_most, 500)),
    lock(feedback, versus_value(commutation, :equal, 0)),
  ]

  tab = open_problem(problem)
  expect tab.texts(css(".progress")) == [
    "The closest you can get is to write Target speed → 300 rpm, Commutation → Vector "
      + "and Target speed → 1500 rpm. But then:",
    "Or you could write Target speed → 500 rpm, Feedback → Encoder "
      + "and Target speed → 1500 rpm. But then:",
  ]
}

test "tied detours are mild on the way to a change that locks itself" {
  feedback = 3
  var problem = gantry()
  problem.settings.push(mode("Feedback", ["Hall", "Encoder"], 0, 1))
  problem.clauses.push(lock(feedback, versus_value(feedback, :equal, 1)))
  tab = open_problem(problem)
  expect tab.texts(css(".progress")) == [
    "The closest you can get is to write Left speed → 300 rpm, Right speed → 300 rpm, "
      + "Commutation → Vector, Left speed → 1500 rpm and Right speed → 1500 rpm. But then:",
  ]
  expect tab.texts(css("figcaption strong")) == ["Feedback is blocked by a clause about itself."]
  expect tab.texts(css(".ways-out button")) == ["Switch off C3 · 6 writes"]
}

test "a setting that may not detour isn't said to wait for a way back" {
  tab = open_problem(Problem {
    settings: [dial("Gain", 0, 1), dial("Filter", 0, 2)],
    clauses: [
      lock(0, versus_value(1, :equal, 0)),
      lock(1, versus_value(0, :equal, 0)),
      lock(0, versus_value(0, :equal, 0)),
    ],
  })

  expect tab.texts(css("figcaption strong")) == ["Gain blocks Filter.", "Filter blocks Gain."]
  expect tab.texts(css(".party .change"))
    == ["0 → 2", "1, may not detour", "0 → 1", "2, may not detour"]
  expect tab.texts(css(".rejections strong")) == ["Filter → 2", "Gain → 1"]
}

test "the clause that keeps a setting from making way is shown, whichever clause comes first" {
  tab = open_problem(Problem {
    settings: [dial("Speed", 50, 50, may_detour: true), dial("Mode", 0, 1)],
    clauses: [
      lock(1, versus_value(0, :at_most, 30)),
      lock(1, versus_value(0, :at_most, 5)),
      always(versus_value(0, :at_least, 10)),
    ],
  })

  expect tab.texts(css(".rejections strong")) == ["Mode → 1", "Speed → 0"]
  expect tab.texts(css(".rejections .tag")) == ["C1", "C2", "C3"]
}

test "a setting that's free to make way isn't blamed with the one that may not" {
  tab = open_problem(Problem {
    settings: [dial("Run", 1, 1, may_detour: true), dial("Brake", 1, 1), dial("Mode", 0, 2)],
    clauses: [lock(2, versus_value(0, :equal, 0)), lock(2, versus_value(1, :equal, 0))],
  })

  expect tab.texts(css(".party .change")) == ["0 → 2", "1, can detour", "1, may not detour"]
  expect tab.texts(css("figcaption strong"))
    == ["Brake blocks Mode. Run holds up Mode. It can detour, but that isn't enough."]
  tab.click("Let Brake detour · 5 writes")
  expect writes(tab).has("Run 1 → 0")
}

test "a setting whose range has no value that would help is said to block" {
  tab = open_problem(Problem {
    settings: [dial("Speed", 50, 50, may_detour: true), dial("Mode", 0, 1)],
    clauses: [lock(1, versus_value(0, :above, 100))],
  })

  expect tab.texts(css(".party .change")) == ["0 → 1", "50, can't help alone"]
  expect tab.texts(css("figcaption strong")) == ["Speed blocks Mode."]
}

test "a circle doesn't hide the setting that keeps it from coming undone" {
  tab = open_problem(my_work())
  circle = "Rated current and Current limit block one another."
  expect verdict(tab) == "No order exists"
  expect tab.texts(css("figcaption strong"))
    == ["{circle} Drive blocks Rated current and Current limit."]
  expect tab.texts(css(".ways-out button"))
    == ["Let Drive detour · 5 writes", "Switch off C3 · 3 writes"]
  for switch in ["C3 is on", "Rated current may detour", "Current limit may detour"] {
    tab.click(switch)
  }

  expect verdict(tab) == "No order exists" and tab.texts(css("figcaption strong")) == [circle]
}

test "the other causes follow a circle in the diagram's order, with no aside about a detour" {
  (run, brake, trim, gain, filter) = (0, 1, 2, 3, 4)
  tab = open_problem(Problem {
    settings: [
      dial("Run", 1, 1, may_detour: true),
      dial("Brake", 1, 1),
      dial("Trim", 0, 1),
      dial("Gain", 0, 1),
      dial("Filter", 0, 1),
    ],
    clauses: [(gain, filter), (filter, gain), (gain, run), (filter, brake), (trim, trim)].map(
      ((locked, key)) => lock(locked, versus_value(key, :equal, 2))
    ),
  })

  expect tab.texts(css(".party .title")) == ["Trim", "Gain", "Filter", "Run", "Brake"]
  expect tab.texts(css(".party .change"))[3..] == ["1, can detour", "1, may not detour"]
  expect tab.texts(css("figcaption strong")) == [
    "Gain and Filter block one another. Trim is blocked by a clause about itself. "
      + "Brake blocks Gain and Filter.",
  ]
}

// Two speeds, which change only while a mode is at the option that it may not go back to.
fn held_speeds(drive: Str, option: Str, first: Str, second: Str) -> Problem {
  Problem {
    settings: [
      mode(drive, ["Stopped", option], 1, 1),
      speed(first, 100, 200),
      speed(second, 100, 200),
    ],
    clauses: [lock(1, versus_value(0, :equal, 0)), lock(2, versus_value(0, :equal, 0))],
  }
}

test "long names that start alike, and a long option with its mark, are shown in full" {
  forward = "Field weakening entry speed, forward"
  backward = "Field weakening entry speed, reverse"
  option = "Running in closed-loop torque control"
  tab = open_problem(held_speeds("Drive", option, forward, backward))
  for width in [1440, 390] {
    tab.resize(width, 900)
    expect tab.texts(css(".party .title")) == [forward, backward, "Drive"]
    expect tab.texts(css(".party .change"))
      == ["100 rpm → 200 rpm", "100 rpm → 200 rpm", "{option}, may not detour"]
    expect_tidy_boxes(tab)
    expect arrows(tab) == ["{forward} C1 Drive", "{backward} C2 Drive"]
  }
}

fn is_inside(inner: BoundingBox, outer: BoundingBox) -> Bool {
  outer.x <= inner.x
    and outer.y <= inner.y
    and inner.x + inner.width <= outer.x + outer.width
    and inner.y + inner.height <= outer.y + outer.height
}

// Every box is on the screen, holds its text, and has nothing else drawn over it.
fn expect_tidy_boxes(tab: BrowserTab) {
  boxes = tab.bounding_boxes(css(".party"))
  (titles, changes) =
    (tab.bounding_boxes(css(".party .title")), tab.bounding_boxes(css(".party .change")))
  labels = tab.bounding_boxes(css(".arrow > :last-child"))
  frame = tab.bounding_box(css("figure"))
  expect is_inside(frame, tab.bounding_box(css("html")))
  expect not tab.overflows_horizontally(css("html, figure, .party, .party .title, .party .change"))
  for at, box in boxes {
    expect is_inside(box, frame) and is_inside(titles[at], box) and is_inside(changes[at], box)
    expect not titles[at].overlaps(changes[at])
    expect not (boxes[..at] + labels).any(other => other.overlaps(box))
  }
}

// The three strokes of an arrow's line, which is open on the side where it meets the boxes.
fn strokes(line: BoundingBox, column: BoundingBox) -> List<BoundingBox> {
  lane = if line.x < column.x { line.x } else { line.x + line.width - 2.0 }
  [
    BoundingBox { ..line, height: 2.0 },
    BoundingBox { ..line, y: line.y + line.height - 2.0, height: 2.0 },
    BoundingBox { ..line, x: lane, width: 2.0 },
  ]
}

// No line, head or other label touches a label, and each sits on the tail of its own arrow.
fn expect_clear_labels(tab: BrowserTab) {
  (labels, lines) = (tab.bounding_boxes(css(".arrow span")), tab.bounding_boxes(css(".line")))
  (heads, column) =
    (tab.bounding_boxes(css(".arrow polygon")), tab.bounding_boxes(css(".party"))[0])
  drawn = lines.flat_map(line => strokes(line, column)) + heads
  frame = tab.bounding_box(css("figure"))
  for at, label in labels {
    expect not (drawn + labels[..at]).any(other => other.overlaps(label))
    tail = strokes(lines[at], column)[if lines[at].x < column.x { 1 } else { 0 }]
    expect 0.0 <= tail.y - label.y - label.height <= 3.0
    expect tail.x <= label.x and label.x + label.width <= tail.x + tail.width
    expect is_inside(lines[at], frame)
  }
}

// Ten changes, each of which waits for all of the others.
fn tangle() -> Problem {
  var problem = Problem { settings: List.filled_by(10, at => dial("Gain {at}", 0, 1)) }
  for locked in 0..10 {
    for key in 0..10 {
      if key != locked {
        problem.clauses.push(lock(locked, versus_value(key, :equal, 1)))
      }
    }
  }

  problem
}

test "with ten settings, no line strikes through a label at any width" {
  set_time_limit(120s)
  is_tangle = each(false, true)
  tab = open_problem(if is_tangle { tangle() } else { retune() })
  for width in [1440, 390, 320] {
    tab.resize(width, 900)
    expect tab.count(css(".party")) == 10
    expect_tidy_boxes(tab)
    expect_clear_labels(tab)
    if is_tangle {
      expect arrows(tab)[8..10] == ["Gain 0 C9 Gain 9", "Gain 1 C10 Gain 0"]
    }
  }
}

test "text of any length or script fits its box at any width, and the arrows still meet the boxes" {
  set_time_limit(120s)
  piece = each("W", "i", "field_weakening_", "entry speed ", "弱め界磁", "سرعة ", "⚙️")
  (short, long, longer) = ("{piece}1", "{piece.repeat(20)}2", "{piece.repeat(60)}3")
  var problem = held_speeds(long, longer, longer, short)

  // So there's an arrow in each direction, and one with many clauses.
  problem.clauses.push(lock(2, versus_value(1, :equal, 200)))
  problem.clauses += List.filled(4, lock(1, versus_value(2, :equal, 200)))
  tab = open_problem(problem)
  for width in [1440, 390, 320] {
    tab.resize(width, 900)
    expect tab.texts(css(".party .title")) == [longer, short, long]
    expect tab.texts(css(".party .change"))[2] == "{longer}, may not detour"
    expect_tidy_boxes(tab)
    expect_clear_labels(tab)
    expect arrows(tab) == [
      "{longer} C4 C5 C6 C7 {short}",
      "{longer} C1 {long}",
      "{short} C3 {longer}",
      "{short} C2 {long}",
    ]
  }
}
