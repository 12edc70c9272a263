// Shows one member why their room and rent are fair. It's made from the shared plan and that
// member's bid, so nobody else's figures can get into it.

import ./fair_rent { Amount, Bid, Money, Name, Plan, Problem }

// A room at its rent, as one member sees it.
pub data Choice { room: Name, worth: Amount, rent: Money }

pub fn Choice.gain(self) -> Money { @worth - @rent }

pub data Explanation {
  member: Name,
  own: Choice,
  others: List<Choice>,  // The best for this member comes first.
  limit: Amount?,
}

// Fails if the plan isn't fair by this bid, which happens if the bid has changed since the plan was
// made.
pub fn explain(plan: Plan, bid: Bid) -> Explanation fails Problem uses nothing {
  // Each worth is this member's own figure for that room, and each rent is the plan's.
  claim if succeeds {
    is_from(result.own, plan, bid) and every other in result.others { is_from(other, plan, bid) }
  }

  claim if succeeds {
    result.limit == bid.limit and result.others.size == plan.shares.size - 1
  }

  claim if succeeds {
    any share in plan.shares { share.member == bid.member and share.room == result.own.room }
  }

  own_at = plan.shares.find_where(share => share.member == bid.member)
    else fail :bid_not_in_plan(bid.member)
  var others = plan.shares.map(share => Choice {
    room: share.room,
    worth: bid.value_of(share.room),
    rent: share.rent,
  })

  own = others.remove(own_at)
  others.sort_by(choice => -choice.gain().units)

  is_envious = others.any(other => other.gain() > own.gain() + 0.01)
  is_over_limit = bid.limit is some(limit) and own.rent > limit
  if is_envious or (is_over_limit and plan.are_limits_met) { fail :bid_not_in_plan(bid.member) }

  Explanation { member: bid.member, own, others, limit: bid.limit }
}

spec fn is_from(choice: Choice, plan: Plan, bid: Bid) -> Bool {
  bid.values.get(choice.room) == choice.worth
    and any share in plan.shares { share.room == choice.room and share.rent == choice.rent }
}
