// Finds the assignment with the highest total value, and settles ties in favor of spending limits.
//
// The first part is the Hungarian method, run as an auction. graph.min_cost_assignment isn't used
// because its costs stop at 32 bits, which is less than a month's rent in some currencies.

part proofs/assignment

import ./market { Member, is_envy_free, is_square, is_within_limits, surplus, total_value }
import ./welfare { best_surplus }

// An assignment, with prices at which nobody envies anybody. The prices don't add up to anything in
// particular. They are the evidence that no assignment has a higher total value.
pub type Assignment { pub readonly tenants: List<Member>, pub readonly prices: List<Int> }
  claim is_envy_free(@tenants, @prices)

pub fn most_valuable(members: [Member]) -> Assignment {
  require is_square(members)
  claim is_permutation(result.tenants, members)
  claim every rival: List<Member> {
    if is_permutation(rival, members) { total_value(rival) <= total_value(result.tenants) }
  }

  var tenants = copy members, prices = List.filled(members.size, 0)
  for newest in 1..members.size {
    moves = auction(tenants, edit prices, newest)
    move_around(edit tenants, newest, moves)
  }

  if not is_everyone_content(tenants, prices) { panic("the auction left a member envious") }
  prove every rival: List<Member> {
    if is_permutation(rival, members) { total_value(rival) <= total_value(tenants) }
  } by {
    welfare.envy_free_is_most_valuable(tenants, prices, rival)
  }

  Assignment { tenants, prices }
}

// Makes space for the member and the room at `newest`, given that there's no envy below that index.
// The new room gets cheaper until a tenant would move there. That tenant's room is then on offer
// too, and they get cheaper together, until the new member would take one. Returns where each would
// move.
fn auction(tenants: [Member], edit prices: List<Int>, newest: Int) -> List<Int> {
  best_gains = List.filled_by(newest + 1, room => tenants[room].best_gain(prices[..newest]))

  // For the tenant of each room, the best room on offer, and what they'd lose by moving there.
  var moves = List.filled(newest + 1, newest)
  var losses =
    List.filled_by(newest + 1, room => best_gains[room] - tenants[room].gain(newest, prices))

  var on_offer: List<Int> = [newest], undecided = List.filled_by(newest + 1, room => room)
  loop {
    keenest = undecided.find_min_by(room => losses[room]) else panic("the new member is undecided")
    vacated = undecided.remove(keenest)
    discount = losses[vacated]
    for room in on_offer { prices[room] -= discount }
    if vacated == newest { return moves }

    on_offer.push(vacated)
    for room in undecided {
      losses[room] -= discount
      loss = best_gains[room] - tenants[room].gain(vacated, prices)
      if loss < losses[room] {
        losses[room] = loss
        moves[room] = vacated
      }
    }
  }
}

// Assignments that tie for the highest value have the same envy-free rents, and give each member
// the same gain. But a member's rent differs between them, so some may meet the limits and others
// not. This moves to one that suits the limits at least as well as any other.
pub fn suited_to_limits(assignment: Assignment) -> Assignment {
  claim is_permutation(result.tenants, assignment.tenants)
  claim every rival: List<Member>, rents: List<Int>, overrun: Int {
    if is_permutation(rival, result.tenants)
        and is_envy_free(rival, rents)
        and is_within_limits(rival, rents, overrun) {
      is_within_limits(result.tenants, rents, overrun)
    }
  }

  prices = assignment.prices
  var tenants = copy assignment.tenants

  // Each trade lowers the largest overrun among those who take part, so the trading ends.
  while trade_once_each(edit tenants, prices) {}

  if not is_everyone_content(tenants, prices) { panic("a trade left a member envious") }
  Assignment { tenants, prices }
}

// Gives the tenant of each room a turn to start a trade. Returns whether anyone moved.
fn trade_once_each(edit tenants: List<Member>, prices: [Int]) -> Bool {
  claim is_permutation(tenants, old tenants)
  claim if not result and is_envy_free(tenants, prices) {
    every room in 0..tenants.size { is_settled(tenants, room) }
  }

  var has_traded = false
  for room in 0..tenants.size {
    if find_trade(tenants, prices, room) is some(moves) {
      move_around(edit tenants, room, moves)
      has_traded = true
    }
  }

  has_traded
}

// Looks for a ring of moves that takes the tenant of `start` to a cheaper room. Everyone in the
// ring has to like their new room as much as their old one, and end up with a smaller overrun than
// that tenant has now.
fn find_trade(tenants: [Member], prices: [Int], start: Int) -> List<Int>? {
  claim if result is none and is_envy_free(tenants, prices) { is_settled(tenants, start) }

  overrun = tenants[start].overrun(prices[start])
  var moves = List.filled(tenants.size, start), on_offer: List<Int> = [start]
  var is_on_offer = List.filled_by(tenants.size, room => room == start)
  while on_offer.pop() is some(offer) {
    invariant is_on_offer.size == tenants.size and is_on_offer[start]
    invariant every tried in 0..tenants.size {
      if is_on_offer[tried] and not on_offer.has(tried) {
        has_no_taker(tenants, prices, start, is_on_offer, tried, overrun)
      }
    }

    for room, tenant in tenants {
      invariant is_on_offer.size == tenants.size and is_on_offer[start]
      invariant every tried in 0..tenants.size {
        if is_on_offer[tried] and not on_offer.has(tried) and tried != offer {
          has_no_taker(tenants, prices, start, is_on_offer, tried, overrun)
        }
      }

      invariant has_no_taker(tenants, prices, start, is_on_offer[..room], offer, overrun)

      if is_on_offer[room] and room != start { continue }
      if tenant.gain(offer, prices) >= tenant.gain(room, prices)
          and tenant.overrun(prices[offer]) < overrun {
        moves[room] = offer
        if room == start { return moves }
        is_on_offer[room] = true
        on_offer.push(room)
      }
    }
  }

  prove if is_envy_free(tenants, prices) { is_settled(tenants, start) } by {
    dead_end_is_settled(tenants, prices, start, is_on_offer, overrun)
  }

  none
}

// Moves the tenant of `start` to moves[start], that room's tenant to their own move, and so on,
// until someone moves into `start`.
fn move_around(edit tenants: List<Member>, start: Int, moves: [Int]) {
  claim is_permutation(tenants, old tenants)

  var room = moves[start]
  while room != start {
    tenants.swap(start, room)
    room = moves[room]
  }
}

fn is_everyone_content(tenants: [Member], prices: [Int]) -> Bool {
  claim result == is_envy_free(tenants, prices)

  prices.size == tenants.size
    and every room, tenant in tenants { tenant.is_content_in(room, prices) }
}
