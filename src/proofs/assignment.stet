// Why an assignment in which no trade is left suits the limits as well as any. Nothing here runs.

part of assignment

// The linked rooms are on offer, and the tenants of the others are undecided, as is the new member.
spec fn are_sorted_out(
  newest: Int,
  on_offer: [Int],
  undecided: [Int],
  distances: Distances,
) -> Bool {
  on_offer.all_distinct(room => room)
    and undecided.all_distinct(room => room)
    and (every room in on_offer { is_linked(distances, room) })
    and (every room in undecided { 0 <= room <= newest })
    and every room in 0..=newest {
      on_offer.has(room) == is_linked(distances, room)
        and undecided.has(room) == (room == newest or not is_linked(distances, room))
    }
}

// Of the rooms on offer, the member likes `move` best, and it's `loss` short of `best_gain`. No
// other room is better than `best_gain`.
spec fn is_best_offer(
  member: Member,
  prices: [Int],
  distances: Distances,
  best_gain: Int,
  move: Int,
  loss: Int,
) -> Bool {
  is_linked(distances, move)
    and surplus(member, move, prices) == best_gain - loss
    and every room in 0..prices.size {
      surplus(member, room, prices) <= best_gain - if is_linked(distances, room) { loss } else { 0 }
    }
}

// The tenant of `room` is no further over their limit than the worst case in any rival assignment.
spec fn is_settled(tenants: [Member], room: Int) -> Bool {
  opaque
  every rival: List<Member>, rents: List<Int>, overrun: Int {
    if 0 <= room < tenants.size
        and is_permutation(rival, tenants)
        and is_envy_free(rival, rents)
        and is_within_limits(rival, rents, overrun) {
      (rents.get(room) else 0) <= tenants[room].limit + overrun
    }
  }
}

// The tenant of `room` would go to `offer` in a trade that has to beat `overrun`.
spec fn would_move(tenants: [Member], prices: [Int], room: Int, offer: Int, overrun: Int) -> Bool {
  0 <= room < tenants.size
    and surplus(tenants[room], offer, prices) >= surplus(tenants[room], room, prices)
    and (prices.get(offer) else 0) - tenants[room].limit < overrun
}

// Neither the tenant of `start` nor anyone whose room isn't on offer would go to `offer`.
spec fn has_no_taker(
  tenants: [Member],
  prices: [Int],
  start: Int,
  is_on_offer: [Bool],
  offer: Int,
  overrun: Int,
) -> Bool {
  every room in 0..is_on_offer.size {
    if room == start or not is_on_offer[room] {
      not would_move(tenants, prices, room, offer, overrun)
    }
  }
}

// Going from `prices` to `rents` costs the member `rise`, and no room on offer would suit them.
spec fn is_stuck(
  member: Member,
  prices: [Int],
  rents: [Int],
  is_on_offer: [Bool],
  overrun: Int,
  rise: Int,
) -> Bool {
  best_surplus(member, prices) - best_surplus(member, rents) == rise
    and every offer in 0..is_on_offer.size {
      not (is_on_offer[offer]
        and surplus(member, offer, prices) == best_surplus(member, prices)
        and (prices.get(offer) else 0) - member.limit < overrun)
    }
}

spec fn is_dead_end(
  tenants: [Member],
  prices: [Int],
  start: Int,
  is_on_offer: [Bool],
  overrun: Int,
) -> Bool {
  is_envy_free(tenants, prices)
    and is_on_offer.size == tenants.size
    and 0 <= start < tenants.size
    and is_on_offer[start]
    and overrun == prices[start] - tenants[start].limit
    and every offer in 0..tenants.size {
      if is_on_offer[offer] {
        has_no_taker(tenants, prices, start, is_on_offer, offer, overrun)
      }
    }
}

proof fn dead_end_is_settled(
  tenants: [Member],
  prices: [Int],
  start: Int,
  is_on_offer: [Bool],
  overrun: Int,
) {
  require is_dead_end(tenants, prices, start, is_on_offer, overrun)
  claim is_settled(tenants, start)

  prove every rival: List<Member>, rents: List<Int>, allowed: Int {
    if is_permutation(rival, tenants)
        and is_envy_free(rival, rents)
        and is_within_limits(rival, rents, allowed) {
      (rents.get(start) else 0) <= tenants[start].limit + allowed
    }
  } by {
    no_rival_does_better(tenants, prices, start, is_on_offer, overrun, rival, rents, allowed)
  }
}

// A rival that did better would have to put each stuck member in a room that has a stuck tenant
// now, but not in `start`. That is one room too few.
proof fn no_rival_does_better(
  tenants: [Member],
  prices: [Int],
  start: Int,
  is_on_offer: [Bool],
  overrun: Int,
  rival: [Member],
  rents: [Int],
  allowed: Int,
) {
  require is_dead_end(tenants, prices, start, is_on_offer, overrun)
  require is_permutation(rival, tenants),
    is_envy_free(rival, rents),
    is_within_limits(rival, rents, allowed)
  claim (rents.get(start) else 0) <= tenants[start].limit + allowed

  welfare.rents_carry_over(tenants, prices, rival, rents)
  rise = rents[start] - prices[start]
  if rents[start] > tenants[start].limit + allowed {
    // The rival can't put a stuck member in a room that's on offer, and `start` is one.
    prove every room in 0..tenants.size {
      if is_stuck(rival[room], prices, rents, is_on_offer, overrun, rise) {
        not is_on_offer[room] and rents[room] - prices[room] == rise
      }
    }

    prove every room in 0..tenants.size {
      if (room == start or not is_on_offer[room]) and rents[room] - prices[room] == rise {
        is_stuck(tenants[room], prices, rents, is_on_offer, overrun, rise)
      }
    }

    welfare.same_everywhere(
      rival,
      tenants,
      member => if is_stuck(member, prices, rents, is_on_offer, overrun, rise) { 1 } else { 0 },
    )
  }
}
