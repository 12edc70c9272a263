// Sets the rents for an assignment.
//
// "No envy" only limits the differences between rents. So under any caps there's one envy-free list
// of rents that's the highest in every room at once, and moving all the caps by the same amount
// moves that list by the same amount. The spending limits are one set of caps. A promise that
// everyone will gain a certain amount is another, and the fairest rents come from the largest
// promise that still pays for the suite.

part proofs/pricing

import ./assignment { Assignment }
import ./market {
  Cents, Member, are_within, everyone_gains, is_alternative, is_envy_free, is_envy_free_to_a_cent,
  is_favorite, is_as_fair, is_within_limits, max_cents, max_price,
}

// Returns the rent of each room. If no envy-free rents are within the limits, these go over them by
// as little as possible.
pub fn fairest_rents(assignment: Assignment, rent: Cents) -> List<Int> {
  require not assignment.tenants.is_empty()
  claim never panics
  claim terminates
  claim result.sum() == rent
  claim is_envy_free_to_a_cent(assignment.tenants, result)
  claim are_fairest(assignment.tenants, result, rent)

  tenants = assignment.tenants
  limits = List.filled_by(tenants.size, room => Int(tenants[room].limit))
  affordable = highest_rents(assignment, limits)
  prove is_highest_affordable(tenants, affordable)

  prove -2 * max_cents * tenants.size <= affordable.sum() <= max_cents * tenants.size
  shortfall = rent - total_of(affordable)
  if shortfall > 0 {
    prove 1 <= (shortfall + tenants.size - 1) / tenants.size <= 3 * max_cents
    overrun = Int((shortfall + tenants.size - 1) / tenants.size)  // This rounds up.
    rents =
      round_to_total(tenants, rent, shifted(affordable, overrun - 1), shifted(affordable, overrun))
    proof fairest_over_limits(tenants, rents, rent, affordable, overrun)
    return rents
  }

  own_values = List.filled_by(tenants.size, room => Int(tenants[room].values[room]))
  break_even = highest_rents(assignment, own_values)
  proof highest_break_even(tenants, own_values, break_even)

  promise = largest_promise(break_even, affordable, rent)
  rents = round_to_total(
    tenants,
    rent,
    rents_promising(promise + 1, break_even, affordable),
    rents_promising(promise, break_even, affordable),
  )
  proof fairest_within_limits(tenants, rents, rent, affordable, break_even, promise)
  rents
}

// No alternative rents for these tenants do better on the limits, or for the worst-off member.
pub spec fn are_fairest(tenants: [Member], rents: [Int], rent: Int) -> Bool {
  every rival: List<Int> {
    if is_alternative(tenants, rival, rent) { is_as_fair(tenants, rents, tenants, rival) }
  }
}

// The highest envy-free rents within the limits at which everyone gains at least `promise`.
fn rents_promising(promise: Int, break_even: [Int], affordable: [Int]) -> List<Int> {
  proved require are_usable(break_even, affordable) and -max_price <= promise <= max_price
  claim never panics
  claim result == promised(promise, break_even, affordable)

  List.filled_by(affordable.size, room => min(break_even[room] - promise, affordable[room]))
}

// The largest gain that everyone can be promised while the rents still cover `rent`.
fn largest_promise(break_even: [Int], affordable: [Int], rent: Cents) -> Int {
  proved require are_usable(break_even, affordable) and affordable.sum() >= rent
  claim never panics
  claim terminates
  claim -3 * max_cents <= result <= max_cents
  claim promised(result, break_even, affordable).sum() >= rent
  claim promised(result + 1, break_even, affordable).sum() < rent

  // At first, `possible` is so low that only the limits count, and `too_much` makes every rent
  // negative.
  var possible = 0, too_much = 1
  for room, highest in break_even {
    invariant -3 * max_cents <= possible and too_much <= max_cents + 1
    invariant possible < too_much and every done in 0..room {
      possible <= break_even[done] - affordable[done] and break_even[done] < too_much
    }

    possible = min(possible, highest - affordable[room])
    too_much = max(too_much, highest + 1)
  }

  while too_much - possible > 1 {
    invariant -3 * max_cents <= possible < too_much <= max_cents + 1
    invariant promised(possible, break_even, affordable).sum() >= rent
    invariant promised(too_much, break_even, affordable).sum() < rent

    middle = possible + (too_much - possible) / 2
    if total_of(rents_promising(middle, break_even, affordable)) >= rent {
      possible = middle
    } else {
      too_much = middle
    }
  }

  possible
}

// Returns the highest envy-free rents that are no higher than `caps`.
fn highest_rents(assignment: Assignment, caps: [Int]) -> List<Int> {
  require caps.size == assignment.tenants.size
  proved require every cap in caps { 0 <= cap <= max_cents }
  claim never panics
  claim terminates
  claim is_in_reach(assignment, result)
  claim is_envy_free(assignment.tenants, result) and is_at_most(result, caps, 0)
  claim stays_above(assignment.tenants, caps, result)

  // This is Bellman and Ford's method. It settles within one pass for each room, because the
  // assignment has the highest total value.
  var rents = copy caps
  while lower_envious(assignment, edit rents) {
    decreases rents.sum() + rents.size * 2 * max_cents

    // No rent has been lowered further than it had to be.
    invariant stays_above(assignment.tenants, caps, rents)
  }

  rents
}

// Lowers each envious tenant's own rent just enough to end their envy. Returns whether there were
// any.
fn lower_envious(assignment: Assignment, edit rents: List<Int>) -> Bool {
  proved require is_in_reach(assignment, rents)
  claim never panics
  claim is_in_reach(assignment, rents)
  claim if result {
    rents.sum() < (old rents).sum()
  } else {
    is_envy_free(assignment.tenants, rents)
  }

  claim is_at_most(rents, old rents, 0) and stays_above(assignment.tenants, old rents, rents)

  var found_envy = false
  for room, tenant in assignment.tenants {
    invariant is_in_reach(assignment, rents)
    invariant if found_envy { rents.sum() < (old rents).sum() } else { rents == old rents }

    envy = tenant.best_gain(rents) - tenant.gain(room, rents)
    if envy > 0 {
      rents[room] -= envy
      found_envy = true
    }
  }

  found_envy
}

fn shifted(rents: [Int], change: Int) -> List<Int> {
  proved require are_within(rents, max_price) and -max_price <= change <= max_price
  claim never panics
  claim result.sum() == rents.sum() + rents.size * change

  rents.map(rent => rent + change)
}

// In a large enough group, the sum wouldn't fit in an Int.
fn total_of(rents: [Int]) -> i128 {
  claim never panics
  claim result == rents.sum()

  rents.sum(rent => i128(rent))
}

// The exact rents lie between `low` and `high`, which are at most a cent apart. This starts from
// `high`, and takes the spare cents off the rents of those who are over their limits, and then of
// those who are worst off.
fn round_to_total(tenants: [Member], total: Int, low: [Int], high: [Int]) -> List<Int> {
  proved require low.size == high.size and low.sum() <= total <= high.sum()
  proved require every room in 0..high.size { -max_price <= low[room] <= high[room] <= max_price }
  proved require tenants.size == high.size and market.is_square(tenants)
  claim never panics
  claim terminates
  claim result.size == high.size and result.sum() == total
  claim every room in 0..high.size { low[room] <= result[room] <= high[room] }

  var rents = copy high
  rooms = List.filled_by(rents.size, room => room)
  while total_of(rents) > total {
    decreases rents.sum() - total

    rounded_up = rooms.filter(room => rents[room] > low[room])

    // The total is still above that of `low`, so the panic below can't happen.
    prove not rounded_up.is_empty()
    neediest = rounded_up.min_by(
      room => (-max(tenants[room].overrun(rents[room]), 0), tenants[room].gain(room, rents))
    ) else panic("some rent is above its low end")
    rents[neediest] -= 1
  }

  rents
}
