// Brings some values as near their goals as rules about their differences allow.
//
// A range may have millions of values, so this works on spans of them. It narrows the spans by the
// rules, tries one choice of values from them, and cuts a span in two if that breaks a rule.
import ./settings { Value, max_value }

// The value at `left`, less the one at `right`, is from `low` to `high`.
pub data Band { left: Size, right: Size, low: Int, high: Int } where low <= high

// At least one of the bands has to hold.
pub data Rule { bands: List<Band> }

data Span { low: Value, high: Value } where low <= high

type Finding = found(List<Value>) | impossible | out_of_checks

pub spec fn is_in_band(band: Band, values: [Value]) -> Bool {
  band.left < values.size
    and band.right < values.size
    and band.low <= values[band.left] - values[band.right] <= band.high
}

pub spec fn obeys(rule: Rule, values: [Value]) -> Bool {
  any band in rule.bands { is_in_band(band, values) }
}

pub spec fn obeys_all(rules: [Rule], values: [Value]) -> Bool {
  every rule in rules { obeys(rule, values) }
}

// Whether none of `other` is farther from its goal than its counterpart in `values`.
pub spec fn is_as_near(goals: [Value], values: [Value], other: [Value]) -> Bool {
  values.size == other.size == goals.size
    and every at, goal in goals { (other[at] - goal).abs() <= (values[at] - goal).abs() }
}

// Whether the value at `at` has to be at least this far from its goal, if none is to go farther.
spec fn is_kept_out(rules: [Rule], goals: [Value], values: [Value], at: Int, least: Int) -> Bool {
  0 <= at < goals.size and every other: List<Value> {
    if obeys_all(rules, other) and is_as_near(goals, values, other) {
      (other[at] - goals[at]).abs() >= least
    }
  }
}

spec fn is_nearest_at(rules: [Rule], goals: [Value], values: [Value], at: Int) -> Bool {
  0 <= at < goals.size == values.size
    and is_kept_out(rules, goals, values, at, (values[at] - goals[at]).abs())
}

spec fn is_inside(values: [Value], spans: [Span]) -> Bool {
  values.size == spans.size and every at, span in spans { span.low <= values[at] <= span.high }
}

spec fn are_inside(inner: [Span], outer: [Span]) -> Bool {
  inner.size == outer.size
    and every at, span in outer { span.low <= inner[at].low and inner[at].high <= span.high }
}

// Whether some spans have only values that are as near, and all of those that obey the rules.
spec fn is_room(spans: [Span], rules: [Rule], goals: [Value], values: [Value]) -> Bool {
  is_inside(values, spans) and every other: List<Value> {
    (if is_inside(other, spans) { is_as_near(goals, values, other) })
      and if obeys_all(rules, other) and is_as_near(goals, values, other) {
        is_inside(other, spans)
      }
  }
}

// Each value in turn comes as near as it can while none goes farther. A check is one look at one
// rule, and this returns false if they run out first.
pub fn approach(rules: [Rule], goals: [Value], edit values: List<Value>, max_checks: Int) -> Bool {
  proved require obeys_all(rules, values) and values.size == goals.size
  claim obeys_all(rules, values) and is_as_near(goals, old values, values)
  claim if result {
    every other: List<Value> {
      if obeys_all(rules, other) and is_as_near(goals, values, other) {
        is_as_near(goals, other, values)
      }
    }
  }

  var checks_left = max_checks
  var room = room_for(rules, goals, values, edit checks_left)

  // Each gets a share of the checks first, so that a hard one doesn't leave the rest far out.
  var unsettled = List<Size>()
  for at in 0..goals.size {
    invariant is_as_near(goals, old values, values) and every it in unsettled { it < goals.size }
    invariant every earlier in 0..at {
      unsettled.has(earlier) or is_nearest_at(rules, goals, values, earlier)
    }

    var share = max_checks / goals.size
    if not bring_near(rules, goals, edit values, edit room, at, edit share) { unsettled.push(at) }
  }

  for done, at in unsettled {
    invariant every it in 0..goals.size {
      unsettled[done..].has(it) or is_nearest_at(rules, goals, values, it)
    }

    if not bring_near(rules, goals, edit values, edit room, at, edit checks_left) { return false }
  }

  true
}

// Returns false if the checks ran out before the value at `at` was known to be as near as it can
// be.
fn bring_near(
  rules: [Rule],
  goals: [Value],
  edit values: List<Value>,
  edit room: List<Span>,
  at: Size,
  edit checks_left: Int,
) -> Bool {
  proved require obeys_all(rules, values) and is_room(room, rules, goals, values)
  proved require at < goals.size
  claim obeys_all(rules, values) and is_room(room, rules, goals, values)
  claim is_as_near(goals, old values, values)
  claim if result { is_nearest_at(rules, goals, values, at) }
  claim every other in 0..goals.size {
    if is_nearest_at(rules, goals, old values, other) { is_nearest_at(rules, goals, values, other) }
  }

  goal = goals[at]
  var least = 0, tries = 0
  loop {
    invariant obeys_all(rules, values) and is_room(room, rules, goals, values)
    invariant is_as_near(goals, old values, values) and is_kept_out(rules, goals, values, at, least)

    least = max(least, (goal.clamp(room[at].low, room[at].high) - goal).abs())
    most = (values[at] - goal).abs() - 1
    if least > most { return true }

    // Usually it can either come all the way or not move at all, and otherwise halving finds out.
    reach = if tries == 0 { least } else if tries == 1 { most } else { (least + most) / 2 }
    tries += 1

    var spans = copy room
    spans[at] = room[at].within(goal - reach, goal + reach)
    match find_values(rules, spans, values, edit checks_left) {
      :found(nearer) => {
        values = nearer
        room = room_for(rules, goals, values, edit checks_left)
      }
      :impossible => least = reach + 1
      :out_of_checks => return false
    }
  }
}

fn Span.within(self, low: Int, high: Int) -> Span {
  proved require max(@low, low) <= min(@high, high)

  Span { low: max(@low, low), high: min(@high, high) }
}

fn Span.width(self) -> Int { @high - @low }

fn room_for(rules: [Rule], goals: [Value], values: [Value], edit checks_left: Int) -> List<Span> {
  proved require obeys_all(rules, values) and values.size == goals.size
  claim is_room(result, rules, goals, values)

  everything = Span { low: -max_value, high: max_value }
  var spans = List.filled_by(goals.size, at => {
    distance = (values[at] - goals[at]).abs()
    everything.within(goals[at] - distance, goals[at] + distance)
  })

  _ = narrow(rules, edit spans, edit checks_left)
  spans
}

// Looks for values within some spans that obey the rules. It keeps those of `known` where it can,
// so it only has to choose between the bands of a rule that the spans disturb.
fn find_values(
  rules: [Rule],
  take spans: List<Span>,
  known: [Value],
  edit checks_left: Int,
) -> Finding {
  claim if result is :found(values) { obeys_all(rules, values) and is_inside(values, old spans) }
  claim if result is :impossible {
    every values: List<Value> {
      not (obeys_all(rules, values) and is_inside(values, old spans))
    }
  }

  var open: List<List<Span>> = [spans]
  while open.pop() is some(next) {
    invariant every part in open { are_inside(part, old spans) }
    invariant every values: List<Value> {
      if obeys_all(rules, values) and is_inside(values, old spans) {
        any part in open { is_inside(values, part) }
      }
    }

    if checks_left <= 0 { return :out_of_checks }
    var part = next
    if not narrow(rules, edit part, edit checks_left) { continue }
    guess: List<Value> =
      List.filled_by(part.size, at => known[at].clamp(part[at].low, part[at].high))
    checks_left -= rules.size
    broken = rules.first_where(rule => not rule.holds(guess)) else return :found(guess)
    open += halves(broken, part)
  }

  :impossible
}

fn Rule.holds(self, values: [Value]) -> Bool {
  claim result == obeys(self, values)

  @bands.any(band => band.low <= values[band.left] - values[band.right] <= band.high)
}

fn Band.can_hold(self, spans: [Span]) -> Bool {
  (left, right) = (spans[@left], spans[@right])
  left.low - right.high <= @high and @low <= left.high - right.low
}

// What's left of its two spans if a band holds.
fn Band.narrowed(self, spans: [Span]) -> (Span, Span) {
  proved require @left < spans.size and @right < spans.size and @can_hold(spans)

  (left, right) = (spans[@left], spans[@right])
  (
    left.within(right.low + @low, right.high + @high),
    right.within(left.low - @high, left.high - @low),
  )
}

// Drops values that can't obey the rules from the ends of the spans, or returns false if none can.
fn narrow(rules: [Rule], edit spans: List<Span>, edit checks_left: Int) -> Bool {
  claim are_inside(spans, old spans)
  claim every values: List<Value> {
    if obeys_all(rules, values) and is_inside(values, old spans) {
      result and is_inside(values, spans)
    }
  }

  // Going to and fro carries a bound along a whole chain of rules, whichever way that runs.
  var is_backward = false
  while checks_left > 0 {
    checks_left -= rules.size
    before = copy spans
    for done in 0..rules.size {
      rule = rules[if is_backward { rules.size - 1 - done } else { done }]
      if not narrow_by(rule, edit spans) { return false }
    }

    if spans == before { break }
    is_backward = not is_backward
  }

  true
}

fn narrow_by(rule: Rule, edit spans: List<Span>) -> Bool {
  claim are_inside(spans, old spans)
  claim every values: List<Value> {
    if obeys(rule, values) and is_inside(values, old spans) { result and is_inside(values, spans) }
  }

  first = rule.bands.find_where(band => band.can_hold(spans)) else return false
  if rule.bands[first + 1..].any(band => band.can_hold(spans)) { return true }
  only = rule.bands[first]
  (spans[only.left], spans[only.right]) = only.narrowed(spans)
  true
}

// Cuts one span in two, for a rule that some values in the spans break. None is left if all do.
fn halves(rule: Rule, spans: [Span]) -> List<List<Span>> {
  proved require any values: List<Value> { is_inside(values, spans) and not obeys(rule, values) }
  claim every half in result { are_inside(half, spans) }
  claim every values: List<Value> {
    if obeys(rule, values) and is_inside(values, spans) {
      any half in result { is_inside(values, half) }
    }
  }

  // A band with a fixed side takes just a cut or two to decide.
  band = rule.bands
      .filter(it => it.can_hold(spans))
      .min_by(it => min(spans[it.left].width(), spans[it.right].width()))
    else return []

  (left, right) = band.narrowed(spans)
  is_left_wider = spans[band.left].width() >= spans[band.right].width()
  (at, useful) = if is_left_wider { (band.left, left) } else { (band.right, right) }
  span = spans[at]
  cut = if useful.low > span.low {
    useful.low - 1
  } else if useful.high < span.high {
    useful.high
  } else {
    span.low + span.width() / 2
  }

  var lower: List<Span> = spans, upper: List<Span> = spans
  (lower[at], upper[at]) = (span.within(span.low, cut), span.within(cut + 1, span.high))
  [lower, upper]
}
