import random

test "whatever the arrows, each meets its own boxes, and only runs along another to the same box" (
  seed: u64,
) {
  var rng = random.new(seed), waits = List<Wait>()
  (count, density) = (rng.between(1, 10), rng.float())
  for from in 0..count {
    for on in 0..count {
      if from != on and rng.chance(density) { waits.push(Wait { from, on, clauses: [0] }) }
    }
  }

  rng.shuffle(edit waits)
  Layout { boxes, routes, lanes } = lay_out(count, waits)
  expect every at in 1..count { boxes[at - 1].bottom < boxes[at].top }
  for at, wait in waits {
    route = routes[at]
    expect boxes[wait.from].top < route.tail < boxes[wait.from].bottom
    expect boxes[wait.on].top < route.head < boxes[wait.on].bottom and route.lane < lanes
    for earlier, other in waits[..at] {
      if (other.from < other.on) != (wait.from < wait.on) { continue }
      beside = routes[earlier]
      expect route.tail != beside.tail and route.tail != beside.head and route.head != beside.tail
      if other.on == wait.on or route.lane != beside.lane { continue }
      expect max(route.tail, route.head) < min(beside.tail, beside.head)
        or max(beside.tail, beside.head) < min(route.tail, route.head)
    }
  }
}
