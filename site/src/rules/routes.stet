// Where a dead end's boxes and arrows go in a grid, so that no line crosses a label.
//
// The boxes make a column. Arrows go down its right side and up its left. Each leaves its box along
// a grid line of its own, with its label in the row just above that. Beyond the labels it turns
// into a lane, which it shares with the other arrows on that side that point at the same box.
import ./impasse { Wait }

// From one grid line to a later one. CSS counts them from 1.
pub data Span { top: Int, bottom: Int }

// The grid lines along which an arrow leaves and arrives. Lane 0 is the nearest to the boxes.
pub data Route { tail: Int, head: Int, lane: Size }

// There's a route for each wait, in the same order.
pub data Layout { boxes: List<Span>, routes: List<Route>, lanes: Size }

// What meets one side of a box: the boxes that it points at, and the furthest that points at it.
data Side { targets: List<Size> = [], furthest: Size? = none }

fn Side.ends(self) -> Size {
  @targets.size + if @furthest is none { 0 } else { 1 }
}

pub fn lay_out(count: Size, waits: [Wait]) -> Layout {
  var right = List.filled(count, Side {}), left = List.filled(count, Side {})
  for wait in waits {
    if wait.from < wait.on {
      right[wait.from].targets.push(wait.on)
      right[wait.on].furthest = min(wait.from, right[wait.on].furthest else wait.from)
    } else {
      left[wait.from].targets.push(wait.on)
      left[wait.on].furthest = max(wait.from, left[wait.on].furthest else wait.from)
    }
  }

  // A box has a grid line inside it for each end of an arrow, and a row between it and the next.
  var boxes = List<Span>(), top = 1
  for at in 0..count {
    bottom = top + max(right[at].ends(), left[at].ends()) + 1
    boxes.push(Span { top, bottom })
    top = bottom + 1
  }

  // An arrow arrives at the end of a box that it comes to first, and leaves from the other. The
  // shortest leaves nearest to that end, so that the longer ones go round it.
  (right_lanes, left_lanes) = (lanes_of(right), lanes_of(left))
  routes = waits.map(wait => {
    (source, target) = (boxes[wait.from], boxes[wait.on])
    if wait.from < wait.on {
      shorter = right[wait.from].targets.count(other => other < wait.on)
      Route { tail: source.bottom - 1 - shorter, head: target.top + 1, lane: right_lanes[wait.on] }
    } else {
      shorter = left[wait.from].targets.count(other => other > wait.on)
      Route { tail: source.top + 1 + shorter, head: target.bottom - 1, lane: left_lanes[wait.on] }
    }
  })

  Layout { boxes, routes, lanes: (routes.map(route => route.lane).max() else 0) + 1 }
}

// The lane of the arrows that point at each box. The shortest get the nearest lanes that are free.
fn lanes_of(sides: [Side]) -> List<Size> {
  var runs = List<(Size, Size, Size)>()
  for at, side in sides {
    if side.furthest is some(from) { runs.push((at, min(at, from), max(at, from))) }
  }

  runs.sort_by(((_, upper, lower)) => lower - upper)
  var lanes: List<Size> = List.filled(sides.size, 0)
  for done, (at, upper, lower) in runs {
    taken = runs[..done].filter(run => run.1 < lower and upper < run.2).map(run => lanes[run.0])
    while taken.has(lanes[at]) { lanes[at] += 1 }
  }

  lanes
}
