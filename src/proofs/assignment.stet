// Why the auction leaves nobody envious, why an assignment in which no trade is left suits the
// limits as well as any, and why the trading ends. Nothing here runs.

part of assignment

// The linked rooms are on offer, and the tenants of the others are undecided, as is the new member.
spec fn are_sorted_out(
  newest: Int,
  on_offer: [Int],
  undecided: [Int],
  distances: Distances,
) -> Bool {
  on_offer.all_distinct(room => room)
    and undecided.all_distinct(room => room)
    and (every room in on_offer { is_linked(distances, room) })
    and (every room in undecided { 0 <= room <= newest })
    and every room in 0..=newest {
      on_offer.has(room) == is_linked(distances, room)
        and undecided.has(room) == (room == newest or not is_linked(distances, room))
    }
}

// Of the rooms on offer, the member likes `move` best, and it's `loss` short of `best_gain`. No
// other room is better than `best_gain`.
spec fn is_best_offer(
  member: Member,
  prices: [Int],
  distances: Distances,
  best_gain: Int,
  move: Int,
  loss: Int,
) -> Bool {
  is_linked(distances, move)
    and surplus(member, move, prices) == best_gain - loss
    and every room in 0..prices.size {
      surplus(member, room, prices) <= best_gain - if is_linked(distances, room) { loss } else { 0 }
    }
}

// That holds for the tenant of each of these rooms, once `discount` is taken off their loss.
spec fn have_best_offers(
  rooms: [Int],
  tenants: [Member],
  prices: [Int],
  distances: Distances,
  best_gains: [Int],
  moves: [Int],
  losses: [Int],
  discount: Int,
) -> Bool {
  every room in rooms {
    0 <= room < min(min(tenants.size, best_gains.size), min(moves.size, losses.size))
      and is_best_offer(
        tenants[room],
        prices,
        distances,
        best_gains[room],
        moves[room],
        losses[room] - discount,
      )
  }
}

// Those who would move like both their rooms best. The others still gain what they did at first.
// This leaves out the new member, who is last.
spec fn are_content(
  tenants: [Member],
  prices: [Int],
  distances: Distances,
  best_gains: [Int],
  moves: [Int],
) -> Bool {
  best_gains.size == moves.size <= tenants.size and every room in 0..moves.size - 1 {
    if is_linked(distances, room) {
      is_favorite(tenants[room], moves[room], prices) and is_favorite(tenants[room], room, prices)
    } else {
      surplus(tenants[room], room, prices) == best_gains[room]
    }
  }
}

// The tenant of `room` is no further over their limit than the worst case in any rival assignment.
spec fn is_settled(tenants: [Member], room: Int) -> Bool {
  opaque
  every rival: List<Member>, rents: List<Int>, overrun: Int {
    if 0 <= room < tenants.size
        and is_permutation(rival, tenants)
        and is_envy_free(rival, rents)
        and is_within_limits(rival, rents, overrun) {
      (rents.get(room) else 0) <= tenants[room].limit + overrun
    }
  }
}

// The tenant of `room` would go to `offer` in a trade that has to beat `overrun`.
spec fn would_move(tenants: [Member], prices: [Int], room: Int, offer: Int, overrun: Int) -> Bool {
  0 <= room < tenants.size
    and surplus(tenants[room], offer, prices) >= surplus(tenants[room], room, prices)
    and (prices.get(offer) else 0) - tenants[room].limit < overrun
}

// Each room on offer leads back to `start`, by moves that their tenants would make.
spec fn are_moves_willing(
  tenants: [Member],
  prices: [Int],
  start: Int,
  moves: [Int],
  is_on_offer: [Bool],
  distances: Distances,
  overrun: Int,
) -> Bool {
  moves.size == is_on_offer.size == tenants.size
    and lead_to(start, moves, distances)
    and every room in 0..tenants.size {
      is_on_offer[room] == is_linked(distances, room)
        and if room != start and is_on_offer[room] {
          would_move(tenants, prices, room, moves[room], overrun)
        }
    }
}

// Neither the tenant of `start` nor anyone whose room isn't on offer would go to `offer`.
spec fn has_no_taker(
  tenants: [Member],
  prices: [Int],
  start: Int,
  is_on_offer: [Bool],
  offer: Int,
  overrun: Int,
) -> Bool {
  every room in 0..is_on_offer.size {
    if room == start or not is_on_offer[room] {
      not would_move(tenants, prices, room, offer, overrun)
    }
  }
}

// Going from `prices` to `rents` costs the member `rise`, and no room on offer would suit them.
spec fn is_stuck(
  member: Member,
  prices: [Int],
  rents: [Int],
  is_on_offer: [Bool],
  overrun: Int,
  rise: Int,
) -> Bool {
  best_surplus(member, prices) - best_surplus(member, rents) == rise
    and every offer in 0..is_on_offer.size {
      not (is_on_offer[offer]
        and surplus(member, offer, prices) == best_surplus(member, prices)
        and (prices.get(offer) else 0) - member.limit < overrun)
    }
}

spec fn is_dead_end(
  tenants: [Member],
  prices: [Int],
  start: Int,
  is_on_offer: [Bool],
  overrun: Int,
) -> Bool {
  is_envy_free(tenants, prices)
    and is_on_offer.size == tenants.size
    and 0 <= start < tenants.size
    and is_on_offer[start]
    and overrun == prices[start] - tenants[start].limit
    and every offer in 0..tenants.size {
      if is_on_offer[offer] {
        has_no_taker(tenants, prices, start, is_on_offer, offer, overrun)
      }
    }
}

proof fn dead_end_is_settled(
  tenants: [Member],
  prices: [Int],
  start: Int,
  is_on_offer: [Bool],
  overrun: Int,
) {
  require is_dead_end(tenants, prices, start, is_on_offer, overrun)
  claim is_settled(tenants, start)

  prove every rival: List<Member>, rents: List<Int>, allowed: Int {
    if is_permutation(rival, tenants)
        and is_envy_free(rival, rents)
        and is_within_limits(rival, rents, allowed) {
      (rents.get(start) else 0) <= tenants[start].limit + allowed
    }
  } by {
    no_rival_does_better(tenants, prices, start, is_on_offer, overrun, rival, rents, allowed)
  }
}

// A rival that did better would have to put each stuck member in a room that has a stuck tenant
// now, but not in `start`. That is one room too few.
proof fn no_rival_does_better(
  tenants: [Member],
  prices: [Int],
  start: Int,
  is_on_offer: [Bool],
  overrun: Int,
  rival: [Member],
  rents: [Int],
  allowed: Int,
) {
  require is_dead_end(tenants, prices, start, is_on_offer, overrun)
  require is_permutation(rival, tenants),
    is_envy_free(rival, rents),
    is_within_limits(rival, rents, allowed)
  claim (rents.get(start) else 0) <= tenants[start].limit + allowed

  welfare.rents_carry_over(tenants, prices, rival, rents)
  rise = rents[start] - prices[start]
  if rents[start] > tenants[start].limit + allowed {
    // The rival can't put a stuck member in a room that's on offer, and `start` is one.
    prove every room in 0..tenants.size {
      if is_stuck(rival[room], prices, rents, is_on_offer, overrun, rise) {
        not is_on_offer[room] and rents[room] - prices[room] == rise
      }
    }

    prove every room in 0..tenants.size {
      if (room == start or not is_on_offer[room]) and rents[room] - prices[room] == rise {
        is_stuck(tenants[room], prices, rents, is_on_offer, overrun, rise)
      }
    }

    welfare.same_everywhere(
      rival,
      tenants,
      member => if is_stuck(member, prices, rents, is_on_offer, overrun, rise) { 1 } else { 0 },
    )
  }
}

spec fn can_trade(tenants: [Member], prices: [Int]) -> Bool {
  is_envy_free(tenants, prices)
    and are_within(prices, max_cents)
    and every tenant in tenants { tenant.values.size == tenants.size }
}

// What trading brings down. One cent more of overrun weighs more than the whole group's put
// together, so a trade counts as progress even if it raises the smaller overruns.
spec fn strain(tenants: [Member], prices: [Int]) -> Int {
  claim result >= 0

  range_list(0, tenants.size).sum(room => weight(tenants.size, overrun_at(tenants, prices, room)))
}

spec fn overrun_at(tenants: [Member], prices: [Int], room: Int) -> Int {
  if 0 <= room < tenants.size { (prices.get(room) else 0) - tenants[room].limit } else { 0 }
}

// No overrun is below -2 * max_cents.
spec fn weight(size: Int, overrun: Int) -> Int {
  decreases overrun + 2 * max_cents + 1
  claim result >= 1

  if size < 0 or overrun < -2 * max_cents { 1 } else { (size + 1) * weight(size, overrun - 1) }
}

proof fn weight_grows(size: Int, low: Int, high: Int) {
  require low <= high
  decreases high - low
  claim weight(size, low) <= weight(size, high)

  if low < high { weight_grows(size, low, high - 1) }
}

proof fn trade_eases_strain(before: [Member], after: [Member], prices: [Int], start: Int) {
  require after.size == before.size == prices.size,
    0 <= start < before.size,
    are_within(prices, max_cents)
  require overrun_at(after, prices, start) < overrun_at(before, prices, start)
  require every room in 0..after.size {
    after[room] == before[room]
      or overrun_at(after, prices, room) < overrun_at(before, prices, start)
  }

  claim strain(after, prices) < strain(before, prices)

  size = before.size
  worst = overrun_at(before, prices, start)
  lighter = weight(size, worst - 1)
  prove every room in 0..size {
    weight(size, overrun_at(after, prices, room))
      <= lighter + if room == start { 0 } else { weight(size, overrun_at(before, prices, room)) }
  } by {
    if overrun_at(after, prices, room) < worst {
      weight_grows(size, overrun_at(after, prices, room), worst - 1)
    }
  }

  sum_drops(
    size,
    start,
    lighter,
    room => weight(size, overrun_at(before, prices, room)),
    room => weight(size, overrun_at(after, prices, room)),
  )
}

proof fn sum_drops(count: Int, start: Int, rise: Int, was: fn(Int) -> Int, now: fn(Int) -> Int) {
  require count >= 0,
    every at in 0..count {
      now(at) <= rise + if at == start { 0 } else { was(at) }
    }

  decreases count
  claim range_list(0, count).sum(now)
    <= range_list(0, count).sum(was)
      + count * rise
      - if 0 <= start < count { was(start) } else { 0 }

  if count > 0 { sum_drops(count - 1, start, rise, was, now) }
}
