// What it means for arrows to lead from one party to another. None of this is compiled.
import ./impasse { Wait }

// Whether no more than `most` arrows lead from one party to another.
pub spec fn leads_within(waits: [Wait], from: Int, on: Int, most: Int) -> Bool {
  decreases most

  most > 0 and any last in waits {
    last.on == on and (last.from == from or leads_within(waits, from, last.from, most - 1))
  }
}

// An Int in `any` has only 64 bits, but this has no limit.
pub spec data Arrows { count: Int }

pub spec fn leads_to(waits: [Wait], from: Int, on: Int) -> Bool {
  any arrows: Arrows { leads_within(waits, from, on, arrows.count) }
}

// One more arrow makes a longer way.
pub proof fn leads_on(waits: [Wait], from: Int, last: Wait) {
  require waits.has(last), last.from == from or leads_to(waits, from, last.from)
  claim leads_to(waits, from, last.on)

  if last.from == from { counts(waits, from, last.on, Arrows { count: 1 }) }
  prove every arrows: Arrows {
    if leads_within(waits, from, last.from, arrows.count) { leads_to(waits, from, last.on) }
  } by {
    counts(waits, from, last.on, Arrows { count: arrows.count + 1 })
  }
}

// Offers the prover a number of arrows to try.
proof fn counts(waits: [Wait], from: Int, on: Int, arrows: Arrows) {
  claim if leads_within(waits, from, on, arrows.count) { leads_to(waits, from, on) }
}

// If no arrow leads out of `found`, then no number of them does.
pub proof fn stays_inside(waits: [Wait], from: Size, found: Set<Size>, on: Int, most: Int) {
  require every wait in waits {
    if wait.from == from or found.has(wait.from) { found.has(wait.on) }
  }

  decreases most
  claim if leads_within(waits, from, on, most) { found.has(on) }

  if most > 0 {
    prove every last in waits {
      if leads_within(waits, from, last.from, most - 1) { found.has(last.from) }
    } by {
      stays_inside(waits, from, found, last.from, most - 1)
    }
  }
}
