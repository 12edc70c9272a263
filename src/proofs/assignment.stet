// Why the auction leaves nobody envious, why an assignment in which no trade is left suits the
// limits as well as any, and why the trading ends. Nothing here runs.

part of assignment

// The linked rooms are on offer, and the tenants of the others are undecided, as is the new member.
spec fn are_sorted_out(
  newest: Int,
  on_offer: [Int],
  undecided: [Int],
  distances: Distances,
) -> Bool {
  on_offer.all_distinct(room => room)
    and undecided.all_distinct(room => room)
    and (every room in on_offer { is_linked(distances, room) })
    and (every room in undecided { 0 <= room <= newest })
    and every room in 0..=newest {
      on_offer.has(room) == is_linked(distances, room)
        and undecided.has(room) == (room == newest or not is_linked(distances, room))
    }
}

// Of the rooms on offer, the member likes `move` best, and it's `loss` short of `best_gain`. No
// other room is better than `best_gain`.
spec fn is_best_offer(
  member: Member,
  prices: [Int],
  distances: Distances,
  best_gain: Int,
  move: Int,
  loss: Int,
) -> Bool {
  is_linked(distances, move)
    and surplus(member, move, prices) == best_gain - loss
    and every room in 0..prices.size {
      surplus(member, room, prices) <= best_gain - if is_linked(distances, room) { loss } else { 0 }
    }
}

// That holds for the tenant of each of these rooms, once `discount` is taken off their loss.
spec fn have_best_offers(
  rooms: [Int],
  tenants: [Member],
  prices: [Int],
  distances: Distances,
  best_gains: [Int],
  moves: [Int],
  losses: [Int],
  discount: Int,
) -> Bool {
  every room in rooms {
    0 <= room < min(min(tenants.size, best_gains.size), min(moves.size, losses.size))
      and is_best_offer(
        tenants[room],
        prices,
        distances,
        best_gains[room],
        moves[room],
        losses[room] - discount,
      )
  }
}

// Those who would move like both their rooms best. The others still gain what they did at first.
// This leaves out the new member, who is last.
spec fn are_content(
  tenants: [Member],
  prices: [Int],
  distances: Distances,
  best_gains: [Int],
  moves: [Int],
) -> Bool {
  best_gains.size == moves.size <= tenants.size and every room in 0..moves.size - 1 {
    if is_linked(distances, room) {
      is_favorite(tenants[room], moves[room], prices) and is_favorite(tenants[room], room, prices)
    } else {
      surplus(tenants[room], room, prices) == best_gains[room]
    }
  }
}

// No rival assignment does better for the tenant of `room`, whatever its rents.
spec fn is_settled(tenants: [Member], room: Int) -> Bool {
  opaque
  every rival: List<Member>, rents: List<Int> {
    if is_permutation(rival, tenants) and is_envy_free(rival, rents) {
      not does_better_for(rival, tenants, rents, room)
    }
  }
}

// The tenant of `start` has a smaller overrun in the rival assignment than they have now. Everyone
// else has one below that too, or pays no more than they do now.
spec fn does_better_for(rival: [Member], tenants: [Member], rents: [Int], start: Int) -> Bool {
  rival.size == tenants.size == rents.size
    and 0 <= start < rents.size
    and every next, member in rival {
      every room, tenant in tenants {
        if member == tenant {
          rents[next] - tenant.limit < rents[start] - tenants[start].limit
            or (room != start and rents[next] <= rents[room])
        }
      }
    }
}

proof fn settled_suits_limits(tenants: [Member]) {
  require every room in 0..tenants.size { is_settled(tenants, room) }
  claim every rival: List<Member>, rents: List<Int>, overrun: Int {
    if is_permutation(rival, tenants)
        and is_envy_free(rival, rents)
        and is_within_limits(rival, rents, overrun) {
      is_within_limits(tenants, rents, overrun)
    }
  }

  claim every rents: List<Int> { has_no_needless_overrun(tenants, rents) }
}

// The tenant of `room` would go to `offer`, in a trade that has to beat the overrun of `start`.
spec fn would_move(
  tenants: [Member],
  prices: [Int],
  start: Int,
  room: Int,
  offer: Int,
  overrun: Int,
) -> Bool {
  0 <= room < tenants.size
    and surplus(tenants[room], offer, prices) >= surplus(tenants[room], room, prices)
    and ((prices.get(offer) else 0) - tenants[room].limit < overrun
      or (room != start and (prices.get(offer) else 0) <= (prices.get(room) else 0)))
}

// Each room on offer leads back to `start`, by moves that their tenants would make.
spec fn are_moves_willing(
  tenants: [Member],
  prices: [Int],
  start: Int,
  moves: [Int],
  is_on_offer: [Bool],
  distances: Distances,
  overrun: Int,
) -> Bool {
  moves.size == is_on_offer.size == tenants.size
    and lead_to(start, moves, distances)
    and every room in 0..tenants.size {
      is_on_offer[room] == is_linked(distances, room)
        and if room != start and is_on_offer[room] {
          would_move(tenants, prices, start, room, moves[room], overrun)
        }
    }
}

// Neither the tenant of `start` nor anyone whose room isn't on offer would go to `offer`.
spec fn has_no_taker(
  tenants: [Member],
  prices: [Int],
  start: Int,
  is_on_offer: [Bool],
  offer: Int,
  overrun: Int,
) -> Bool {
  every room in 0..is_on_offer.size {
    if room == start or not is_on_offer[room] {
      not would_move(tenants, prices, start, room, offer, overrun)
    }
  }
}

// The member has a room whose rent is `rise` above its price, and would take no room on offer.
spec fn is_stuck(
  member: Member,
  tenants: [Member],
  prices: [Int],
  rents: [Int],
  start: Int,
  is_on_offer: [Bool],
  rise: Int,
) -> Bool {
  any room in 0..min(min(tenants.size, is_on_offer.size), min(prices.size, rents.size)) {
    tenants[room] == member
      and (room == start or not is_on_offer[room])
      and rents[room] - prices[room] == rise
  }
}

spec fn is_dead_end(
  tenants: [Member],
  prices: [Int],
  start: Int,
  is_on_offer: [Bool],
  overrun: Int,
) -> Bool {
  is_envy_free(tenants, prices)
    and is_on_offer.size == tenants.size
    and 0 <= start < tenants.size
    and is_on_offer[start]
    and overrun == prices[start] - tenants[start].limit
    and every offer in 0..tenants.size {
      if is_on_offer[offer] {
        has_no_taker(tenants, prices, start, is_on_offer, offer, overrun)
      }
    }
}

proof fn dead_end_is_settled(
  tenants: [Member],
  prices: [Int],
  start: Int,
  is_on_offer: [Bool],
  overrun: Int,
) {
  require is_dead_end(tenants, prices, start, is_on_offer, overrun)
  claim is_settled(tenants, start)

  prove every rival: List<Member>, rents: List<Int> {
    if is_permutation(rival, tenants) and is_envy_free(rival, rents) {
      not does_better_for(rival, tenants, rents, start)
    }
  } by {
    no_rival_does_better(tenants, prices, start, is_on_offer, overrun, rival, rents)
  }
}

// A rival that did better would have to put each stuck member in a room that has a stuck tenant
// now, but not in `start`. That is one room too few.
proof fn no_rival_does_better(
  tenants: [Member],
  prices: [Int],
  start: Int,
  is_on_offer: [Bool],
  overrun: Int,
  rival: [Member],
  rents: [Int],
) {
  require is_dead_end(tenants, prices, start, is_on_offer, overrun)
  require is_permutation(rival, tenants), is_envy_free(rival, rents)
  claim not does_better_for(rival, tenants, rents, start)

  welfare.rents_carry_over(tenants, prices, rival, rents)
  rise = rents[start] - prices[start]
  if does_better_for(rival, tenants, rents, start) {
    // A member likes both their rooms best, at the prices and at the rents, so both rise alike.
    prove every next, member in rival {
      every room, tenant in tenants {
        if member == tenant {
          surplus(tenant, next, prices) == surplus(tenant, room, prices)
            and rents[next] - prices[next] == rents[room] - prices[room]
        }
      }
    }

    // The rival can't put a stuck member in a room that's on offer, and `start` is one.
    prove every room in 0..tenants.size {
      if is_stuck(rival[room], tenants, prices, rents, start, is_on_offer, rise) {
        not is_on_offer[room] and rents[room] - prices[room] == rise
      }
    }

    welfare.same_everywhere(
      rival,
      tenants,
      member => if is_stuck(member, tenants, prices, rents, start, is_on_offer, rise) {
        1
      } else {
        0
      },
    )
  }
}

spec fn can_trade(tenants: [Member], prices: [Int]) -> Bool {
  is_envy_free(tenants, prices)
    and are_within(prices, max_cents)
    and every tenant in tenants { tenant.values.size == tenants.size }
}

// What trading brings down. One cent more of overrun weighs more than the whole group's put
// together, so a trade counts as progress even if it raises the smaller overruns.
spec fn strain(tenants: [Member], prices: [Int]) -> Int {
  claim result >= 0

  range_list(0, tenants.size).sum(room => weight(tenants.size, overrun_at(tenants, prices, room)))
}

spec fn overrun_at(tenants: [Member], prices: [Int], room: Int) -> Int {
  if 0 <= room < tenants.size { (prices.get(room) else 0) - tenants[room].limit } else { 0 }
}

// No overrun is below -2 * max_cents.
spec fn weight(size: Int, overrun: Int) -> Int {
  decreases overrun + 2 * max_cents + 1
  claim result >= 1

  if size < 0 or overrun < -2 * max_cents { 1 } else { (size + 1) * weight(size, overrun - 1) }
}

proof fn weight_grows(size: Int, low: Int, high: Int) {
  require low <= high
  decreases high - low
  claim weight(size, low) <= weight(size, high)

  if low < high { weight_grows(size, low, high - 1) }
}

proof fn trade_eases_strain(before: [Member], after: [Member], prices: [Int], trade: Ring) {
  require after.size == before.size == prices.size == trade.moves.size,
    are_within(prices, max_cents)
  require every room, move in trade.moves {
    if is_linked(trade.distances, room) {
      would_move(before, prices, trade.start, room, move, overrun_at(before, prices, trade.start))
    }
  }

  require any origins: List<Int> { ring.are_origins(trade, before, after, origins) }
  claim strain(after, prices) < strain(before, prices)

  prove every origins: List<Int> {
    if ring.are_origins(trade, before, after, origins) {
      strain(after, prices) < strain(before, prices)
    }
  } by {
    moves_ease_strain(before, after, prices, trade.start, origins)
  }
}

// The member in each room came from the room that `origins` gives.
proof fn moves_ease_strain(
  before: [Member],
  after: [Member],
  prices: [Int],
  start: Int,
  origins: [Int],
) {
  require after.size == before.size == prices.size == origins.size,
    0 <= start < before.size,
    are_within(prices, max_cents),
    is_permutation(origins, range_list(0, before.size))
  require every room, origin in origins {
    overrun_at(after, prices, room) < overrun_at(before, prices, start)
      or (origin != start and overrun_at(after, prices, room) <= overrun_at(before, prices, origin))
  }

  claim strain(after, prices) < strain(before, prices)

  size = before.size
  worst = overrun_at(before, prices, start)
  lighter = weight(size, worst - 1)
  prove every room in 0..size {
    weight(size, overrun_at(after, prices, room))
      <= lighter
        + if origins[room] == start {
          0
        } else {
          weight(size, overrun_at(before, prices, origins[room]))
        }
  } by {
    if overrun_at(after, prices, room) < worst {
      weight_grows(size, overrun_at(after, prices, room), worst - 1)
    } else {
      weight_grows(size, overrun_at(after, prices, room), overrun_at(before, prices, origins[room]))
    }
  }

  sum_drops(
    origins,
    start,
    lighter,
    room => weight(size, overrun_at(before, prices, room)),
    room => weight(size, overrun_at(after, prices, room)),
  )
  prove origins.has(start)
}

proof fn sum_drops(
  origins: [Int],
  start: Int,
  rise: Int,
  was: fn(Int) -> Int,
  now: fn(Int) -> Int,
) {
  require was(start) >= 0,
    every at, origin in origins {
      now(at) <= rise + if origin == start { 0 } else { was(origin) }
    }

  decreases origins.size
  claim range_list(0, origins.size).sum(now)
    <= origins.sum(was) + origins.size * rise - if origins.has(start) { was(start) } else { 0 }

  if origins.size > 0 {
    sum_drops(origins[..origins.size - 1], start, rise, was, now)
  }
}
