// Sets the rents for an assignment.
//
// "No envy" only limits the differences between rents. So under any caps there's one envy-free list
// of rents that's the highest in every room at once, and moving all the caps by the same amount
// moves that list by the same amount. Promising everyone a certain gain is such a set of caps, and
// the fairest rents come from the largest promise that still pays for the suite.

import ./assignment { Assignment }
import ./market { Cents, Member, is_envy_free, is_envy_free_to_a_cent }

// Returns the rent of each room.
pub fn fairest_rents(assignment: Assignment, rent: Cents) -> List<Int> {
  require not assignment.tenants.is_empty()
  claim result.sum() == rent
  claim is_envy_free_to_a_cent(assignment.tenants, result)

  tenants = assignment.tenants
  break_even =
    highest_rents(assignment, List.filled_by(tenants.size, room => Int(tenants[room].values[room])))
  least_gain = (break_even.sum() - rent).floor_div(tenants.size)
  round_to_total(
    tenants,
    rent,
    shifted(break_even, -least_gain - 1),
    shifted(break_even, -least_gain),
  )
}

// Returns the highest envy-free rents that are no higher than `caps`.
fn highest_rents(assignment: Assignment, caps: [Int]) -> List<Int> {
  require caps.size == assignment.tenants.size
  claim is_envy_free(assignment.tenants, result)

  // This is Bellman and Ford's method. It settles within one pass for each room, because the
  // assignment has the highest total value.
  var rents = copy caps
  while lower_envious(assignment.tenants, edit rents) {}
  rents
}

// Lowers each envious tenant's own rent just enough to end their envy. Returns whether there were
// any.
fn lower_envious(tenants: [Member], edit rents: List<Int>) -> Bool {
  require rents.size == tenants.size
  claim rents.size == tenants.size
  claim result or is_envy_free(tenants, rents)

  var found_envy = false
  for room, tenant in tenants {
    invariant found_envy or every done in 0..room { market.is_favorite(tenants[done], done, rents) }

    envy = tenant.best_gain(rents) - tenant.gain(room, rents)
    if envy > 0 {
      rents[room] -= envy
      found_envy = true
    }
  }

  found_envy
}

fn shifted(rents: [Int], change: Int) -> List<Int> {
  claim result.sum() == rents.sum() + rents.size * change

  rents.map(rent => rent + change)
}

// The exact rents lie between `low` and `high`, which are at most a cent apart. This starts from
// `high`, and takes the spare cents off the rents of those who are worst off.
fn round_to_total(tenants: [Member], total: Int, low: [Int], high: [Int]) -> List<Int> {
  proved require low.size == high.size and low.sum() <= total <= high.sum()
  proved require every room in 0..high.size { low[room] <= high[room] }
  claim result.size == high.size and result.sum() == total
  claim every room in 0..high.size { low[room] <= result[room] <= high[room] }

  var rents = copy high
  rooms = List.filled_by(rents.size, room => room)
  while rents.sum() > total {
    invariant rents.size == high.size and rents.sum() >= total
    invariant every room in 0..high.size { low[room] <= rents[room] <= high[room] }

    rounded_up = rooms.filter(room => rents[room] > low[room])
    prove not rounded_up.is_empty()
    neediest = rounded_up.min_by(room => tenants[room].gain(room, rents))
      else panic("some rent is above its low end")
    rents[neediest] -= 1
  }

  rents
}
