// Finds the assignment with the highest total value.
//
// This is the Hungarian method, run as an auction. graph.min_cost_assignment isn't used because its
// costs stop at 32 bits, which is less than a month's rent in some currencies.

import ./market { Member, is_envy_free, is_square, total_value }
import ./welfare

// An assignment, with prices at which nobody envies anybody. The prices don't add up to anything in
// particular. They are the evidence that no assignment has a higher total value.
pub type Assignment { pub readonly tenants: List<Member>, pub readonly prices: List<Int> }
  claim is_envy_free(@tenants, @prices)

pub fn most_valuable(members: [Member]) -> Assignment {
  require is_square(members)
  claim is_permutation(result.tenants, members)
  claim every rival: List<Member> {
    if is_permutation(rival, members) { total_value(rival) <= total_value(result.tenants) }
  }

  var tenants = copy members, prices = List.filled(members.size, 0)
  for newest in 1..members.size {
    invariant is_permutation(tenants, members)

    moves = auction(tenants, edit prices, newest)
    move_around(edit tenants, newest, moves)
  }

  if not is_everyone_content(tenants, prices) { panic("the auction left a member envious") }
  prove every rival: List<Member> {
    if is_permutation(rival, members) { total_value(rival) <= total_value(tenants) }
  } by {
    welfare.envy_free_is_most_valuable(tenants, prices, rival)
  }

  Assignment { tenants, prices }
}

// Makes space for the member and the room at `newest`, given that there's no envy below that index.
// The new room gets cheaper until a tenant would move there. That tenant's room is then on offer
// too, and they get cheaper together, until the new member would take one. Returns where each would
// move.
fn auction(tenants: [Member], edit prices: List<Int>, newest: Int) -> List<Int> {
  best_gains = List.filled_by(newest + 1, room => tenants[room].best_gain(prices[..newest]))

  // For the tenant of each room, the best room on offer, and what they'd lose by moving there.
  var moves = List.filled(newest + 1, newest)
  var losses =
    List.filled_by(newest + 1, room => best_gains[room] - tenants[room].gain(newest, prices))

  var on_offer: List<Int> = [newest], undecided = List.filled_by(newest + 1, room => room)
  loop {
    keenest = undecided.find_min_by(room => losses[room]) else panic("the new member is undecided")
    vacated = undecided.remove(keenest)
    discount = losses[vacated]
    for room in on_offer { prices[room] -= discount }
    if vacated == newest { return moves }

    on_offer.push(vacated)
    for room in undecided {
      losses[room] -= discount
      loss = best_gains[room] - tenants[room].gain(vacated, prices)
      if loss < losses[room] {
        losses[room] = loss
        moves[room] = vacated
      }
    }
  }
}

// Moves the tenant of `start` to moves[start], that room's tenant to their own move, and so on,
// until someone moves into `start`.
fn move_around(edit tenants: List<Member>, start: Int, moves: [Int]) {
  claim is_permutation(tenants, old tenants)

  var room = moves[start]
  while room != start {
    invariant is_permutation(tenants, old tenants)

    tenants.swap(start, room)
    room = moves[room]
  }
}

fn is_everyone_content(tenants: [Member], prices: [Int]) -> Bool {
  claim result == is_envy_free(tenants, prices)

  prices.size == tenants.size
    and every room, tenant in tenants { tenant.is_content_in(room, prices) }
}
