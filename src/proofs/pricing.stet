// Why no other rents are fairer. Nothing here runs.

part of pricing

// No room's rent is more than `margin` above its cap.
spec fn is_at_most(rents: [Int], caps: [Int], margin: Int) -> Bool {
  rents.size == caps.size and every room in 0..rents.size { rents[room] <= caps[room] + margin }
}

// Lowering `caps` to `lowered` rules out no envy-free rents, even if both move by the same amount.
spec fn stays_above(tenants: [Member], caps: [Int], lowered: [Int]) -> Bool {
  every rival: List<Int>, margin: Int {
    if is_envy_free(tenants, rival) and is_at_most(rival, caps, margin) {
      is_at_most(rival, lowered, margin)
    }
  }
}

// The assignment's own prices are envy-free, so lowering rents to end envy never takes them far
// below those.
spec fn is_in_reach(assignment: Assignment, rents: [Int]) -> Bool {
  is_at_most(assignment.prices, rents, max_cents) and every rent in rents { rent <= max_cents }
}

// Both have a rent for each room, in the range that `highest_rents` keeps to.
spec fn are_usable(break_even: [Int], affordable: [Int]) -> Bool {
  break_even.size == affordable.size > 0 and every room in 0..affordable.size {
    -2 * max_cents <= break_even[room] <= max_cents
      and -2 * max_cents <= affordable[room] <= max_cents
  }
}

// What `rents_promising` returns, in exact arithmetic.
spec fn promised(promise: Int, break_even: [Int], affordable: [Int]) -> [Int] {
  claim result.size == affordable.size
  claim every room in 0..min(break_even.size, affordable.size) {
    result[room] == min(break_even[room] - promise, affordable[room])
  }

  range_list(0, affordable.size)
    .map(room => min((break_even.get(room) else 0) - promise, affordable.get(room) else 0))
}

spec fn is_highest_affordable(tenants: [Member], rents: [Int]) -> Bool {
  rents.size == tenants.size
    and is_within_limits(tenants, rents, 0)
    and every rival: List<Int>, overrun: Int {
      if is_envy_free(tenants, rival) and is_within_limits(tenants, rival, overrun) {
        is_at_most(rival, rents, overrun)
      }
    }
}

spec fn is_highest_break_even(tenants: [Member], rents: [Int]) -> Bool {
  rents.size == tenants.size
    and everyone_gains(tenants, rents, 0)
    and every rival: List<Int>, least: Int {
      if is_envy_free(tenants, rival) and everyone_gains(tenants, rival, least) {
        is_at_most(rival, rents, -least)
      }
    }
}

proof fn highest_break_even(tenants: [Member], own_values: [Int], rents: [Int]) {
  require own_values.size == tenants.size,
    is_at_most(rents, own_values, 0),
    stays_above(tenants, own_values, rents)
  require every room, tenant in tenants { tenant.values.get(room) == own_values[room] }
  claim is_highest_break_even(tenants, rents)

  prove every rival: List<Int>, least: Int {
    if is_envy_free(tenants, rival) and everyone_gains(tenants, rival, least) {
      is_at_most(rival, rents, -least)
    }
  } by {
    // The lowest `least` has no negative that fits in an Int, so this margin stands in for it.
    prove is_at_most(rival, own_values, Int.max_value())
  }
}

// Rents with a smaller overrun wouldn't pay for the suite.
proof fn fairest_over_limits(
  tenants: [Member],
  rents: [Int],
  rent: Int,
  affordable: [Int],
  overrun: Int,
) {
  require is_highest_affordable(tenants, affordable), is_at_most(rents, affordable, overrun)
  require overrun >= 1, affordable.sum() + tenants.size * (overrun - 1) < rent
  claim are_fairest(tenants, rents, rent)

  prove every rival: List<Int>, allowed: Int {
    if is_alternative(tenants, rival, rent) and is_within_limits(tenants, rival, allowed) {
      allowed >= overrun
    }
  }
}

// Rents that kept a larger promise wouldn't pay for the suite.
proof fn fairest_within_limits(
  tenants: [Member],
  rents: [Int],
  rent: Int,
  affordable: [Int],
  break_even: [Int],
  promise: Int,
) {
  require is_highest_affordable(tenants, affordable), is_highest_break_even(tenants, break_even)
  require is_at_most(rents, promised(promise, break_even, affordable), 0)
  require promised(promise + 1, break_even, affordable).sum() < rent
  claim are_fairest(tenants, rents, rent)

  prove every rival: List<Int>, least: Int {
    if is_alternative(tenants, rival, rent)
        and is_within_limits(tenants, rival, 0)
        and everyone_gains(tenants, rival, least) {
      least <= promise
    }
  }
}
