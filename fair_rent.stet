// The library's entry point. `divide` turns a suite and its members' private bids into a plan that
// all of them may see.

pub module

part src/terms, src/proofs/fair_rent

import json { Json }
import unicode
import ./src/market { Cents, Member, max_cents }
import ./src/solver

pub type Money = Decimal(2)

// An amount that a person states, which is at most a trillion.
pub type Amount = Money where 0 <= it <= 1_000_000_000_000

// A room's rent is negative if the others pay its member to take it.
pub type Rent = Money where -1_000_000_000_000 <= it <= 1_000_000_000_000

pub type Name = Text where is_printable_name(it), "can't be blank or have control characters"

pub data Suite is Json { rent: Amount, rooms: List<Name> }

// What one member states in private.
pub data Bid is Json {
  member: Name,
  values: Map<Text, Amount>,  // What each room is worth to them per month.
  limit: Amount? = none,      // The most that they can pay per month.
}

// The outcome. It holds nobody's values or limit, so it can be shown to everyone.
pub data Plan {
  shares: List<Share>,   // One for each room, in the suite's order.
  are_limits_met: Bool,  // If not, no envy-free rents meet them all, and these come closest.
}

pub data Share { room: Name, member: Name, rent: Rent }

pub type Problem =
  | no_rooms
  | repeated_room(Text)
  | repeated_member(Text)
  | wrong_group_size(rooms: Int, members: Int)
  | missing_value(member: Text, room: Text)
  | unknown_room(member: Text, room: Text)
  | bid_not_in_plan(Text)

Problem is Shown {
  fn text(self) -> Text {
    match self {
      :no_rooms => "the suite has no rooms"
      :repeated_room(room) => "the suite lists the room \"{room}\" twice"
      :repeated_member(member) => "{member} has more than one bid"
      :wrong_group_size(rooms, members) => "each room needs one member, but the suite has {rooms.with_noun("room", "rooms")} and {members.with_noun("bid", "bids")}"
      :missing_value(member, room) => "{member} gives no value for the room \"{room}\""
      :unknown_room(member, room) =>
        "{member} gives a value for \"{room}\", which isn't a room of the suite"
      :bid_not_in_plan(member) => "the plan wasn't made from this bid of {member}'s"
    }
  }
}

// Assigns the rooms and sets their rents. The order of the bids makes no difference.
pub fn divide(suite: Suite, bids: [Bid]) -> Plan fails Problem uses nothing {
  // Valid bids always get a plan, and any others are refused.
  claim never panics
  claim terminates
  claim succeeds == are_valid(suite, bids)

  // Each room has one share, and each member has one of those.
  claim if succeeds { is_allotment(result.shares, suite, bids) }

  claim if succeeds {
    result.shares.sum(share => share.rent.units) == suite.rent.units
  }

  // By their own bid, nobody prefers another room by more than a cent.
  claim if succeeds { has_envy_at_most(result.shares, bids, 1) }

  // The plan says that the limits are met exactly when they are.
  claim if succeeds {
    result.are_limits_met == every bid in bids {
      every share in result.shares {
        if share.member == bid.member and bid.limit is some(limit) { share.rent <= limit }
      }
    }
  }

  // No other way to hand out the rooms has a higher total value.
  claim if succeeds {
    every rival: List<Share> {
      if is_allotment(rival, suite, bids) {
        total_worth(rival, bids) <= total_worth(result.shares, bids)
      }
    }
  }

  // The limits are met if any envy-free split meets them.
  claim if succeeds {
    every rival: List<Share> {
      if is_alternative(rival, suite, bids) and is_within_limits(rival, bids, 0) {
        result.are_limits_met
      }
    }
  }

  // No envy-free split goes less far over the limits, or does more for the worst-off member within
  // them.
  claim if succeeds {
    every rival: List<Share> {
      if is_alternative(rival, suite, bids) { is_as_fair(result.shares, rival, bids) }
    }
  }

  // Nobody is over their limit needlessly. If changing rooms at these rents leaves no envy and puts
  // nobody further over, then it doesn't help anybody who is over.
  claim if succeeds {
    every rival: List<Share> {
      if is_reshuffle(rival, result.shares, suite, bids)
          and is_no_further_over(rival, result.shares, bids) {
        is_no_further_over(result.shares, rival, bids)
      }
    }
  }

  if suite.rooms.is_empty() { fail :no_rooms }
  if first_repeat(suite.rooms) is some(room) { fail :repeated_room(room) }
  if first_repeat(bids.map(bid => bid.member)) is some(member) { fail :repeated_member(member) }
  if bids.size != suite.rooms.size {
    fail :wrong_group_size(rooms: suite.rooms.size, members: bids.size)
  }

  // The solver settles exact ties by position, so this makes them depend on the names alone.
  var members = bids.map(bid => bid.to_member(suite.rooms))
  members.sort_by(member => member.name[..])

  split = solver.fairest_split(members, Cents(suite.rent.units))

  // Names are distinct, so a tenant's name picks out the bid that they were made from.
  prove every tenant in split.tenants {
    every bid in bids {
      if tenant.name == bid.member { stands_for(tenant, bid, suite.rooms) }
    }
  }

  prove all_stand_for(split.tenants, bids, suite.rooms)
  plan = Plan {
    shares: List.filled_by(suite.rooms.size, at => Share {
      room: suite.rooms[at],
      member: Name(split.tenants[at].name),
      rent: Rent(Money.units(split.rents[at])),
    }),
    are_limits_met: every room, tenant in split.tenants { tenant.overrun(split.rents[room]) <= 0 },
  }

  proof terms_agree(bids, suite.rooms, plan.shares, split.tenants, split.rents)
  prove market.is_most_valuable(split.tenants)
  prove market.is_fairest(split.tenants, split.rents, suite.rent.units)
  prove every rival: List<Share> {
    if is_allotment(rival, suite, bids) {
      total_worth(rival, bids) <= total_worth(plan.shares, bids)
        and if is_alternative(rival, suite, bids) { is_as_fair(plan.shares, rival, bids) }
    }
  } by {
    no_rival_does_better(suite, bids, plan.shares, split.tenants, split.rents, rival)
  }

  prove every rival: List<Share> {
    if is_reshuffle(rival, plan.shares, suite, bids)
        and is_no_further_over(rival, plan.shares, bids) {
      is_no_further_over(plan.shares, rival, bids)
    }
  } by {
    no_reshuffle_relieves(suite, bids, plan.shares, split.tenants, split.rents, rival)
  }

  plan
}

// What this member says that a room is worth.
pub fn Bid.value_of(self, room: Str) -> Amount fails Problem {
  @values.get(room) else fail :missing_value(member: @member, room: room)
}

fn Bid.to_member(self, rooms: [Name]) -> Member fails Problem {
  claim succeeds == values_exactly(self, rooms)
  claim if succeeds { stands_for(result, self, rooms) }

  for room, _ in @values {
    if not rooms.any(known => known == room) { fail :unknown_room(member: @member, room: room) }
  }

  Member {
    name: @member,
    values: rooms.map(room => Cents(@value_of(room).units)),
    limit: if @limit is some(limit) { limit.units } else { max_cents },
  }
}

// Names that differ only in case or in the spaces around them would be mixed up in a report.
fn first_repeat(names: [Name]) -> Text? {
  claim (result is none) == names.all_distinct(name => unicode.name_key(name))
  claim if result is none { names.all_distinct(name => name) }

  var seen = Set<Text>()
  for name in names {
    if not seen.add(unicode.name_key(name)) { return name }
  }

  none
}

fn is_printable_name(name: Str) -> Bool {
  not unicode.trim(name).is_empty() and not name.char_list().any(char => char.is_unsafe_to_print())
}
