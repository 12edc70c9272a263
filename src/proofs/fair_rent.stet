// Why the solver's claims, about numbered members and rooms, hold of the bids. Nothing here runs.

part of fair_rent

spec fn stands_for(member: Member, bid: Bid, rooms: [Name]) -> Bool {
  member.name == bid.member
    and member.values.size == rooms.size
    and member.limit == (if bid.limit is some(limit) { limit.units } else { max_cents })
    and every at, room in rooms { member.values[at] == cents_for(bid, room) }
}

// There's one member for each bid, in any order, with that bid's name and figures.
spec fn all_stand_for(members: [Member], bids: [Bid], rooms: [Name]) -> Bool {
  members.size == bids.size
    and bids.all_distinct(bid => bid.member)
    and (every member in members {
      any bid in bids { stands_for(member, bid, rooms) }
    })
    and every bid in bids {
      any member in members { stands_for(member, bid, rooms) }
    }
}

spec fn is_same_split(shares: [Share], rooms: [Name], tenants: [Member], rents: [Int]) -> Bool {
  shares.size == rooms.size == tenants.size == rents.size and every at, share in shares {
    share.room == rooms[at] and share.member == tenants[at].name and share.rent.units == rents[at]
  }
}

// Each term means the same of the shares as it does of the solver's split.
proof fn terms_agree(bids: [Bid], rooms: [Name], shares: [Share], tenants: [Member], rents: [Int]) {
  require all_stand_for(tenants, bids, rooms), is_same_split(shares, rooms, tenants, rents)
  claim total_worth(shares, bids) == market.total_value(tenants)
  claim shares.sum(share => share.rent.units) == rents.sum()
  claim has_envy_at_most(shares, bids, 0) == market.is_envy_free(tenants, rents)
  claim has_envy_at_most(shares, bids, 1) == market.is_envy_free_to_a_cent(tenants, rents)
  claim every overrun: Int {
    if overrun >= 0 {
      is_within_limits(shares, bids, overrun) == market.is_within_limits(tenants, rents, overrun)
    }
  }

  claim every least: Int {
    everyone_gains(shares, bids, least) == market.everyone_gains(tenants, rents, least)
  }

  prove every tenant in tenants {
    every bid in bids {
      if tenant.name == bid.member { stands_for(tenant, bid, rooms) }
    }
  }
}

// The members, in the order of their shares.
spec fn tenants_of(shares: [Share], members: [Member]) -> [Member] {
  if members.is_empty() { return [] }
  shares.map(share => members.first_where(member => member.name == share.member) else members[0])
}

// There are no more shares than members, so an allotment that has them all has each of them once.
proof fn allotment_is_assignment(suite: Suite, bids: [Bid], shares: [Share], members: [Member]) {
  require all_stand_for(members, bids, suite.rooms), is_allotment(shares, suite, bids)
  claim is_permutation(tenants_of(shares, members), members)
  claim all_stand_for(tenants_of(shares, members), bids, suite.rooms)
  claim is_same_split(
    shares,
    suite.rooms,
    tenants_of(shares, members),
    shares.map(share => share.rent.units),
  )

  tenants = tenants_of(shares, members)
  pigeonhole(bids, bid => bid.member, shares.map(share => share.member))
  pigeonhole(bids, bid => Text(bid.member), members.map(member => member.name))
  prove members.all_distinct(member => member.name)
  prove every at, share in shares {
    tenants[at].name == share.member and members.has(tenants[at])
  }

  prove tenants.all_distinct(member => member.name)
  prove every member in members { tenants.has(member) }
}

proof fn no_rival_does_better(
  suite: Suite,
  bids: [Bid],
  shares: [Share],
  tenants: [Member],
  rents: [Int],
  rival: [Share],
) {
  require all_stand_for(tenants, bids, suite.rooms),
    is_same_split(shares, suite.rooms, tenants, rents)
  require market.is_most_valuable(tenants), market.is_fairest(tenants, rents, suite.rent.units)
  require is_allotment(rival, suite, bids)
  claim total_worth(rival, bids) <= total_worth(shares, bids)
  claim if is_alternative(rival, suite, bids) { is_as_fair(shares, rival, bids) }

  rival_tenants = tenants_of(rival, tenants)
  rival_rents = rival.map(share => share.rent.units)
  allotment_is_assignment(suite, bids, rival, tenants)
  terms_agree(bids, suite.rooms, shares, tenants, rents)
  terms_agree(bids, suite.rooms, rival, rival_tenants, rival_rents)
  prove if is_alternative(rival, suite, bids) {
    market.is_as_fair(tenants, rents, rival_tenants, rival_rents)
  }
}

proof fn no_reshuffle_relieves(
  suite: Suite,
  bids: [Bid],
  shares: [Share],
  tenants: [Member],
  rents: [Int],
  rival: [Share],
) {
  require all_stand_for(tenants, bids, suite.rooms),
    is_same_split(shares, suite.rooms, tenants, rents)
  require market.has_no_needless_overrun(tenants, rents)
  require is_reshuffle(rival, shares, suite, bids), is_no_further_over(rival, shares, bids)
  claim is_no_further_over(shares, rival, bids)

  rival_tenants = tenants_of(rival, tenants)
  allotment_is_assignment(suite, bids, rival, tenants)
  terms_agree(bids, suite.rooms, rival, rival_tenants, rents)
  names_pick_out(bids, suite.rooms, tenants)
  names_pick_out(bids, suite.rooms, rival_tenants)
  prove every next, member in rival_tenants {
    every room, tenant in tenants {
      if member == tenant { rents[next] <= max(tenant.limit, rents[room]) }
    }
  }
}

// A member's name tells them apart from the others, and says which bid is theirs.
proof fn names_pick_out(bids: [Bid], rooms: [Name], members: [Member]) {
  require all_stand_for(members, bids, rooms)
  claim members.all_distinct(member => member.name)
  claim every member in members {
    every bid in bids {
      if member.name == bid.member { stands_for(member, bid, rooms) }
    }
  }

  pigeonhole(bids, bid => Text(bid.member), members.map(member => member.name))
}
