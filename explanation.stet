// Shows one member why their room and rent are fair. It's made from the shared plan and that
// member's bid, so nobody else's figures can get into it.

pub module

import ./fair_rent { Amount, Bid, Money, Name, Plan, Problem, Rent, Suite, divide, gain_from }

// A room at its rent, as one member sees it.
pub data Choice { room: Name, worth: Amount, rent: Rent }

pub fn Choice.gain(self) -> Money { @worth - @rent }

pub type Explanation {
  pub readonly member: Name,
  pub readonly own: Choice,
  pub readonly others: List<Choice>,
  pub readonly limit: Amount?,
}
  // The other rooms are in order, with the best for this member first.
  claim every later in 0..@others.size {
    every earlier in 0..later {
      cents_gained(@others[earlier]) >= cents_gained(@others[later])
    }
  }

  // None of them beats the member's own by more than a cent.
  claim every other in @others { cents_gained(other) <= cents_gained(@own) + 1 }

Explanation is Equal

// Fails if the plan isn't fair by this bid, which happens if the bid has changed since the plan was
// made.
pub fn explain(plan: Plan, bid: Bid) -> Explanation fails Problem uses nothing {
  claim never panics
  claim terminates
  claim succeeds == is_fair_by(plan, bid)

  // Each worth is this member's own figure for that room, and each rent is the plan's.
  claim if succeeds {
    is_from(result.own, plan, bid) and every other in result.others { is_from(other, plan, bid) }
  }

  claim if succeeds {
    result.limit == bid.limit and result.others.size == plan.shares.size - 1
  }

  claim if succeeds {
    result.member == bid.member and any share in plan.shares {
      share.member == bid.member and share.room == result.own.room and share.rent == result.own.rent
    }
  }

  // Each of the plan's rooms is there once, at its rent.
  claim if succeeds {
    is_permutation(
      ([result.own] + result.others).map(choice => (choice.room, choice.rent)),
      plan.shares.map(share => (share.room, share.rent)),
    )
  }

  own_at = plan.shares.find_where(share => share.member == bid.member)
    else fail :bid_not_in_plan(bid.member)
  var others = plan.shares.map(share => Choice {
    room: share.room,
    worth: bid.value_of(share.room),
    rent: share.rent,
  })

  spec all = others
  prove all.map(choice => (choice.room, choice.rent))
    == plan.shares.map(share => (share.room, share.rent))
  own = others.remove(own_at)
  others.sort_by(choice => -choice.gain().units)
  prove is_permutation([own] + others, all)
  proof permutation_map([own] + others, all, choice => (choice.room, choice.rent))

  is_envious = others.any(other => other.gain() > own.gain() + 0.01)
  is_over_limit = bid.limit is some(limit) and own.rent > limit
  if is_envious or (is_over_limit and plan.are_limits_met) { fail :bid_not_in_plan(bid.member) }

  Explanation { member: bid.member, own, others, limit: bid.limit }
}

// Everyone whose bid a plan was made from gets an explanation of it.
pub proof fn every_member_gets_an_explanation(suite: Suite, bids: [Bid]) {
  claim if divide(suite, bids) returns plan {
    every bid in bids { explain(plan, bid) succeeds }
  }
}

// The member has a room in the plan, values every room, and envies nobody by more than a cent. If
// the plan says that the limits are met, theirs is.
spec fn is_fair_by(plan: Plan, bid: Bid) -> Bool {
  own = plan.shares.first_where(share => share.member == bid.member) else return false
  is_over_limit = bid.limit is some(limit) and own.rent > limit
  not (is_over_limit and plan.are_limits_met) and every other in plan.shares {
    bid.values.has(other.room) and gain_from(bid, other) <= gain_from(bid, own) + 1
  }
}

pub spec fn cents_gained(choice: Choice) -> Int { choice.worth.units - choice.rent.units }

spec fn is_from(choice: Choice, plan: Plan, bid: Bid) -> Bool {
  bid.values.get(choice.room) == choice.worth
    and any share in plan.shares { share.room == choice.room and share.rent == choice.rent }
}
