// The terms in which `divide` makes its claims. They only speak of suites, bids and shares, so they
// don't depend on how the solver numbers things. Amounts are in cents, and nothing here runs.

part of fair_rent

// There's one member for each room, no two names are alike, and each bid values just those rooms.
pub spec fn are_valid(suite: Suite, bids: [Bid]) -> Bool {
  bids.size == suite.rooms.size > 0
    and suite.rooms.all_distinct(room => unicode.name_key(room))
    and bids.all_distinct(bid => unicode.name_key(bid.member))
    and every bid in bids { values_exactly(bid, suite.rooms) }
}

spec fn values_exactly(bid: Bid, rooms: [Name]) -> Bool {
  (every room in rooms { bid.values.has(room) }) and every valued, _ in bid.values {
    any room in rooms { room == valued }
  }
}

// In cents, what a room is worth to a member less its rent.
pub spec fn gain_from(bid: Bid, share: Share) -> Int {
  cents_for(bid, share.room) - share.rent.units
}

spec fn cents_for(bid: Bid, room: Str) -> Int {
  if bid.values.get(room) is some(value) { value.units } else { 0 }
}

// Each room has one share, in the suite's order, and each member has one of those.
spec fn is_allotment(shares: [Share], suite: Suite, bids: [Bid]) -> Bool {
  shares.size == suite.rooms.size == bids.size
    and (every at, share in shares { share.room == suite.rooms[at] })
    and every bid in bids {
      any share in shares { share.member == bid.member }
    }
}

// What the rooms are worth to the members who have them.
spec fn total_worth(shares: [Share], bids: [Bid]) -> Int {
  shares.sum(share => worth_of(share, bids))
}

spec fn worth_of(share: Share, bids: [Bid]) -> Int {
  bid = bids.first_where(bid => bid.member == share.member) else return 0
  cents_for(bid, share.room)
}

// A split that the group could have had instead, with no envy at all. Its rents may add up to more
// than the suite's, so that this covers exact rents with fractions of a cent too: rounding them all
// up adds no envy.
spec fn is_alternative(shares: [Share], suite: Suite, bids: [Bid]) -> Bool {
  is_allotment(shares, suite, bids)
    and shares.sum(share => share.rent.units) >= suite.rent.units
    and has_envy_at_most(shares, bids, 0)
}

// An alternative in which each room has the same rent as in `shares`, whoever has it.
spec fn is_reshuffle(rival: [Share], shares: [Share], suite: Suite, bids: [Bid]) -> Bool {
  is_alternative(rival, suite, bids)
    and rival.map(share => share.rent.units) == shares.map(share => share.rent.units)
}

// By their own bid, nobody prefers another room at its rent by more than `cents`.
spec fn has_envy_at_most(shares: [Share], bids: [Bid], cents: Int) -> Bool {
  every bid in bids {
    every own in shares {
      if own.member == bid.member {
        every other in shares { gain_from(bid, other) <= gain_from(bid, own) + cents }
      }
    }
  }
}

// Nobody's rent is more than `overrun` above a limit that they set.
spec fn is_within_limits(shares: [Share], bids: [Bid], overrun: Int) -> Bool {
  every bid in bids {
    every own in shares {
      if own.member == bid.member and bid.limit is some(limit) {
        own.rent.units <= limit.units + overrun
      }
    }
  }
}

// Anyone who is over their limit in `shares` pays at least as much in `others`.
spec fn is_no_further_over(shares: [Share], others: [Share], bids: [Bid]) -> Bool {
  every bid in bids {
    every own in shares {
      every other in others {
        if own.member == other.member == bid.member and bid.limit is some(limit) {
          own.rent.units <= max(limit.units, other.rent.units)
        }
      }
    }
  }
}

spec fn everyone_gains(shares: [Share], bids: [Bid], least: Int) -> Bool {
  every bid in bids {
    every own in shares {
      if own.member == bid.member { gain_from(bid, own) >= least }
    }
  }
}

// These shares go no further over the limits than a rival's. And if the rival is within them, the
// worst-off member here is no worse off than the rival's.
spec fn is_as_fair(shares: [Share], rival: [Share], bids: [Bid]) -> Bool {
  (every overrun: Int {
    if overrun >= 0 and is_within_limits(rival, bids, overrun) {
      is_within_limits(shares, bids, overrun)
    }
  })
    and every least: Int {
      if is_within_limits(rival, bids, 0) and everyone_gains(rival, bids, least) {
        everyone_gains(shares, bids, least)
      }
    }
}
