// Finds the assignment with the highest total value, and settles ties in favor of spending limits.
//
// The first part is the Hungarian method, run as an auction. graph.min_cost_assignment isn't used
// because its costs stop at 32 bits, which is less than a month's rent in some currencies.

part proofs/assignment

import ./market {
  Member, are_within, has_no_needless_overrun, is_envy_free, is_favorite, is_square,
  is_within_limits, max_cents, max_price, surplus, total_value,
}
import ./ring { Distances, Ring, is_linked, lead_to, move_around }
import ./welfare { best_surplus }

// An assignment, with prices at which nobody envies anybody. The prices don't add up to anything in
// particular. They are the evidence that no assignment has a higher total value.
pub type Assignment { pub readonly tenants: List<Member>, pub readonly prices: List<Int> }
  claim is_envy_free(@tenants, @prices)
  claim is_square(@tenants) and are_within(@prices, max_cents)

pub fn most_valuable(members: [Member]) -> Assignment {
  require not members.is_empty(), is_square(members)
  claim never panics
  claim terminates
  claim is_permutation(result.tenants, members)
  claim every rival: List<Member> {
    if is_permutation(rival, members) { total_value(rival) <= total_value(result.tenants) }
  }

  var tenants = copy members, prices: List<Int> = [0]
  for newest in 1..members.size {
    invariant prices.size == newest and are_within(prices, max_cents)

    // Among the rooms that have a price so far, nobody is envious.
    invariant every room in 0..newest { is_favorite(tenants[room], room, prices) }

    trade = auction(tenants, edit prices)
    move_around(edit tenants, trade)
    prove every room in 0..=newest { is_favorite(tenants[room], room, prices) }
    prices = relative_to_first(prices)
  }

  // This is proved never to panic. It stays for builds that skip the proofs.
  if not is_everyone_content(tenants, prices) { panic("the auction left a member envious") }
  prove every rival: List<Member> {
    if is_permutation(rival, members) { total_value(rival) <= total_value(tenants) }
  } by {
    welfare.envy_free_is_most_valuable(tenants, prices, rival)
  }

  Assignment { tenants, prices }
}

// Only the differences between prices matter, and this keeps them from drifting toward an overflow.
fn relative_to_first(prices: [Int]) -> List<Int> {
  proved require are_within(prices, max_price)
  claim never panics

  prices.map(price => price - prices[0])
}

// Makes space for the first member and room that have no price yet, given that there's no envy
// among the others. The new room gets cheaper until a tenant would move there. That tenant's room
// is then on offer too, and they get cheaper together, until the new member would take one.
fn auction(tenants: [Member], edit prices: List<Int>) -> Ring {
  proved require 0 < prices.size < tenants.size
    and is_square(tenants)
    and are_within(prices, max_cents)
  proved require every room in 0..prices.size { is_favorite(tenants[room], room, prices) }
  claim never panics
  claim terminates
  claim result.start == old prices.size and result.moves.size == prices.size == old prices.size + 1
  claim are_within(prices, max_price)

  // Nobody who stays is envious, and nor is anybody who moves.
  claim every room in 0..result.start { is_favorite(tenants[room], room, prices) }
  claim every room, move in result.moves {
    if is_linked(result.distances, room) { is_favorite(tenants[room], move, prices) }
  }

  newest = prices.size
  best_gains = List.filled_by(newest + 1, room => tenants[room].best_gain(prices))
  prices.push(0)

  // For the tenant of each room, the best room on offer, and what they'd lose by moving there.
  var moves = List.filled(newest + 1, newest)
  var losses =
    List.filled_by(newest + 1, room => best_gains[room] - tenants[room].gain(newest, prices))

  var on_offer: List<Int> = [newest], undecided = List.filled_by(newest + 1, room => room)
  spec var distances = ring.only_start(newest, newest + 1)
  prove are_within(best_gains, 2 * max_cents)
  loop {
    decreases undecided.size
    invariant prices.size == losses.size == moves.size == newest + 1
    invariant lead_to(newest, moves, distances)
    invariant are_sorted_out(newest, on_offer, undecided, distances)
    invariant are_within(prices, max_price)
    invariant every room in 0..=newest { is_linked(distances, moves[room]) }
    invariant are_content(tenants, prices, distances, best_gains, moves)

    // Only the first discount can be negative, when the new room starts out too cheap.
    invariant on_offer.size == 1 or every room in undecided { losses[room] >= 0 }
    invariant have_best_offers(undecided, tenants, prices, distances, best_gains, moves, losses, 0)

    keenest = undecided.find_min_by(room => losses[room]) else panic("the new member is undecided")
    prove every room in undecided { losses[undecided[keenest]] <= losses[room] }
    vacated = undecided.remove(keenest)
    discount = losses[vacated]
    spec before = prices
    lower(edit prices, on_offer, discount)
    prove every room in 0..=newest {
      prices[room] == before[room] - if is_linked(distances, room) { discount } else { 0 }
    }

    prove is_best_offer(tenants[vacated], prices, distances, best_gains[vacated], moves[vacated], 0)
    prove have_best_offers(
      undecided, tenants, prices, distances, best_gains, moves, losses, discount,
    )
    prove are_within(prices, max_price)
    prove are_content(tenants, prices, distances, best_gains, moves)
    if vacated == newest { return Ring.new(newest, moves, proof_only(distances)) }

    on_offer.push(vacated)
    spec distances = ring.with_link(distances, vacated, moves[vacated])
    spec old_moves = moves
    spec old_losses = losses
    for at, room in undecided {
      invariant losses.size == moves.size == newest + 1
      invariant every other in 0..=newest {
        if not undecided[..at].has(other) {
          moves[other] == old_moves[other] and losses[other] == old_losses[other]
        }
      }

      invariant every done in undecided[..at] { losses[done] >= 0 }
      invariant have_best_offers(
        undecided[..at],
        tenants,
        prices,
        distances,
        best_gains,
        moves,
        losses,
        0,
      )

      losses[room] -= discount
      loss = best_gains[room] - tenants[room].gain(vacated, prices)
      if loss < losses[room] {
        losses[room] = loss
        moves[room] = vacated
      }
    }
  }
}

// Takes `discount` off the price of each of these rooms.
fn lower(edit prices: List<Int>, rooms: [Int], discount: Int) {
  proved require rooms.all_distinct(room => room)
    and every room in rooms { 0 <= room < prices.size }
  proved require are_within(prices, max_price) and -2 * max_price <= discount <= 2 * max_price
  claim never panics
  claim prices.size == old prices.size
  claim every room, price in prices {
    price == (old prices)[room] - if rooms.has(room) { discount } else { 0 }
  }

  for at, room in rooms {
    invariant every other, price in prices {
      price == (old prices)[other] - if rooms[..at].has(other) { discount } else { 0 }
    }

    prices[room] -= discount
  }
}

// Assignments that tie for the highest value have the same envy-free rents, and give each member
// the same gain. But a member's rent differs between them, so some may meet the limits and others
// not. This moves to one that suits the limits at least as well as any other.
pub fn suited_to_limits(assignment: Assignment) -> Assignment {
  claim never panics
  claim terminates
  claim is_permutation(result.tenants, assignment.tenants)
  claim every rival: List<Member>, rents: List<Int>, overrun: Int {
    if is_permutation(rival, result.tenants)
        and is_envy_free(rival, rents)
        and is_within_limits(rival, rents, overrun) {
      is_within_limits(result.tenants, rents, overrun)
    }
  }

  claim every rents: List<Int> { has_no_needless_overrun(result.tenants, rents) }

  prices = assignment.prices
  var tenants = copy assignment.tenants

  // Each trade lowers one overrun, and raises none as high as that was, so the trading ends.
  while trade_worst_first(edit tenants, prices) {
    decreases strain(tenants, prices)
  }

  // Like the check after the auction, this is proved never to panic.
  if not is_everyone_content(tenants, prices) { panic("a trade left a member envious") }
  proof settled_suits_limits(tenants)
  Assignment { tenants, prices }
}

// Trades until the tenant of each room has found no trade to start. Returns whether anyone moved.
// Whoever has the largest overrun goes first, since later trades then seldom give them a new
// chance.
fn trade_worst_first(edit tenants: List<Member>, prices: [Int]) -> Bool {
  proved require can_trade(tenants, prices)
  claim never panics
  claim terminates
  claim is_permutation(tenants, old tenants) and can_trade(tenants, prices)
  claim if result {
    strain(tenants, prices) < strain(old tenants, prices)
  } else {
    every room in 0..tenants.size { is_settled(tenants, room) }
  }

  var has_traded = false
  var waiting = List.filled_by(tenants.size, room => room)
  while waiting.find_max_by(room => tenants[room].overrun(prices[room])) is some(worst) {
    decreases (strain(tenants, prices), waiting.size)
    invariant every room in waiting { 0 <= room < tenants.size }
    invariant is_permutation(tenants, old tenants) and can_trade(tenants, prices)
    invariant if has_traded {
      strain(tenants, prices) < strain(old tenants, prices)
    } else {
      tenants == old tenants
        and every room in 0..tenants.size { waiting.has(room) or is_settled(tenants, room) }
    }

    if find_trade(tenants, prices, waiting[worst]) is some(trade) {
      spec before = tenants
      move_around(edit tenants, trade)
      proof trade_eases_strain(before, tenants, prices, trade)
      has_traded = true
    } else {
      _ = waiting.remove(worst)
    }
  }

  has_traded
}

// Looks for a ring of moves that takes the tenant of `start` to a cheaper room. Everyone in the
// ring has to like their new room as much as their old one. Those who would pay more have to end up
// with a smaller overrun than that tenant has now. The cheapest room on offer is tried first, which
// closes the ring soonest.
fn find_trade(tenants: [Member], prices: [Int], start: Int) -> Ring? {
  proved require can_trade(tenants, prices) and 0 <= start < tenants.size
  claim never panics
  claim terminates
  claim if result is some(trade) {
    trade.start == start and trade.moves.size == tenants.size and every room, move in trade.moves {
      if is_linked(trade.distances, room) {
        would_move(tenants, prices, start, room, move, prices[start] - tenants[start].limit)
      }
    }
  } else {
    is_settled(tenants, start)
  }

  overrun = tenants[start].overrun(prices[start])
  var moves = List.filled(tenants.size, start), on_offer: List<Int> = [start]
  var is_on_offer = List.filled_by(tenants.size, room => room == start)
  spec var distances = ring.only_start(start, tenants.size)
  while on_offer.find_min_by(room => prices[room]) is some(cheapest) {
    decreases on_offer.size + is_on_offer.count(is_on => not is_on)
    invariant are_moves_willing(tenants, prices, start, moves, is_on_offer, distances, overrun)
    invariant every room in on_offer { is_linked(distances, room) }

    // Everyone who would take a room that has been tried has had their own room put on offer.
    invariant every tried in 0..tenants.size {
      if is_on_offer[tried] and not on_offer.has(tried) {
        has_no_taker(tenants, prices, start, is_on_offer, tried, overrun)
      }
    }

    offer = on_offer.remove(cheapest)
    spec to_try = on_offer.size + is_on_offer.count(is_on => not is_on)
    for room, tenant in tenants {
      invariant are_moves_willing(tenants, prices, start, moves, is_on_offer, distances, overrun)
      invariant is_linked(distances, offer)
        and every other in on_offer { is_linked(distances, other) }
      invariant on_offer.size + is_on_offer.count(is_on => not is_on) == to_try
      invariant every tried in 0..tenants.size {
        if is_on_offer[tried] and not on_offer.has(tried) and tried != offer {
          has_no_taker(tenants, prices, start, is_on_offer, tried, overrun)
        }
      }

      invariant has_no_taker(tenants, prices, start, is_on_offer[..room], offer, overrun)

      if is_on_offer[room] and room != start { continue }
      if tenant.gain(offer, prices) >= tenant.gain(room, prices)
          and (tenant.overrun(prices[offer]) < overrun
            or (room != start and prices[offer] <= prices[room])) {
        moves[room] = offer
        if room == start { return Ring.new(start, moves, proof_only(distances)) }
        spec distances = ring.with_link(distances, room, offer)
        is_on_offer[room] = true
        on_offer.push(room)
      }
    }
  }

  proof dead_end_is_settled(tenants, prices, start, is_on_offer, overrun)
  none
}

fn is_everyone_content(tenants: [Member], prices: [Int]) -> Bool {
  proved require is_square(tenants) and are_within(prices, max_cents)
  claim never panics
  claim result == is_envy_free(tenants, prices)

  prices.size == tenants.size
    and every room, tenant in tenants { tenant.is_content_in(room, prices) }
}
