// The terms in which a fair split is defined. Amounts are in cents, and rooms are numbered.
//
// An assignment is a list of members, called `tenants`, in which the member at index r has room r.
// So the other possible assignments are that list's permutations.

// A trillion in the suite's currency. This leaves room in an Int for the solver's sums.
pub const max_cents = 100_000_000_000_000

// No price or rent that the solver tries along the way is further than this from zero.
pub const max_price = 4 * max_cents

pub type Cents = Int where 0 <= it <= max_cents

pub data Member {
  name: Text,
  values: List<Cents>,       // What each room is worth to them.
  limit: Cents = max_cents,  // The most they can pay. No rent is ever above the default.
}

// What a member has left of a room's worth after paying its rent.
pub fn Member.gain(self, room: Int, rents: [Int]) -> Int { @values[room] - rents[room] }

// The most that a member could gain, from any of the rooms that `rents` covers.
pub fn Member.best_gain(self, rents: [Int]) -> Int {
  proved require 0 < rents.size <= @values.size and are_within(rents, max_price)
  claim never panics
  claim every room in 0..rents.size { surplus(self, room, rents) <= result }
  claim any room in 0..rents.size { surplus(self, room, rents) == result }

  var best = @gain(0, rents)
  for room in 1..rents.size { best = max(best, @gain(room, rents)) }
  best
}

// How far a rent is above the member's limit. It's negative if they have money to spare.
pub fn Member.overrun(self, rent: Int) -> Int { rent - @limit }

// Whether a member likes this room at its rent at least as well as any other.
pub fn Member.is_content_in(self, room: Int, rents: [Int]) -> Bool {
  proved require 0 <= room < rents.size <= @values.size and are_within(rents, max_price)
  claim never panics
  claim result == is_favorite(self, room, rents)

  every other in 0..rents.size { @gain(other, rents) <= @gain(room, rents) }
}

// There are as many members as rooms, and each has put a value on every room.
pub fn is_square(members: [Member]) -> Bool {
  members.all(member => member.values.size == members.size)
}

pub spec fn surplus(member: Member, room: Int, rents: [Int]) -> Int {
  (member.values.get(room) else 0) - (rents.get(room) else 0)
}

pub spec fn is_favorite(member: Member, room: Int, rents: [Int]) -> Bool {
  every other in 0..rents.size {
    surplus(member, other, rents) <= surplus(member, room, rents)
  }
}

// Nobody prefers another room at its rent, by any amount.
pub spec fn is_envy_free(tenants: [Member], rents: [Int]) -> Bool {
  rents.size == tenants.size and every room, tenant in tenants { is_favorite(tenant, room, rents) }
}

pub spec fn total_value(tenants: [Member]) -> Int {
  range_list(0, tenants.size).sum(room => tenants[room].values.get(room) else 0)
}

// Nobody prefers another room at its rent by more than a cent.
pub spec fn is_envy_free_to_a_cent(tenants: [Member], rents: [Int]) -> Bool {
  rents.size == tenants.size and every room, tenant in tenants {
    every other in 0..rents.size {
      surplus(tenant, other, rents) <= surplus(tenant, room, rents) + 1
    }
  }
}

// Nobody's rent is more than `overrun` above their limit.
pub spec fn is_within_limits(tenants: [Member], rents: [Int], overrun: Int) -> Bool {
  every room, tenant in tenants { (rents.get(room) else 0) <= tenant.limit + overrun }
}

pub spec fn everyone_gains(tenants: [Member], rents: [Int], least: Int) -> Bool {
  every room, tenant in tenants { surplus(tenant, room, rents) >= least }
}

// A split that the group could have had instead. Its rents may add up to more than the suite's, so
// that this covers exact rents with fractions of a cent too: rounding them all up adds no envy.
pub spec fn is_alternative(tenants: [Member], rents: [Int], rent: Int) -> Bool {
  is_envy_free(tenants, rents) and rents.sum() >= rent
}

// One split is at least as fair as a rival. It goes no further over the limits. And if the rival is
// within them, its worst-off member is no worse off than the rival's.
pub spec fn is_as_fair(
  tenants: [Member],
  rents: [Int],
  rival: [Member],
  rival_rents: [Int],
) -> Bool {
  (every overrun: Int {
    if overrun >= 0 and is_within_limits(rival, rival_rents, overrun) {
      is_within_limits(tenants, rents, overrun)
    }
  })
    and every least: Int {
      if is_within_limits(rival, rival_rents, 0) and everyone_gains(rival, rival_rents, least) {
        everyone_gains(tenants, rents, least)
      }
    }
}

// The tenant of `start` is over their limit, and would pay less in the rival assignment, where
// nobody would be further over theirs.
pub spec fn relieves(rival: [Member], tenants: [Member], rents: [Int], start: Int) -> Bool {
  rival.size == tenants.size == rents.size
    and 0 <= start < rents.size
    and rents[start] > tenants[start].limit
    and every next, member in rival {
      every room, tenant in tenants {
        if member == tenant {
          rents[next] <= max(tenant.limit, rents[room])
            and if room == start { rents[next] < rents[room] }
        }
      }
    }
}

// No change of rooms that's free of envy at these rents would relieve anybody.
pub spec fn has_no_needless_overrun(tenants: [Member], rents: [Int]) -> Bool {
  every rival: List<Member>, start: Int {
    if is_permutation(rival, tenants) and is_envy_free(rival, rents) {
      not relieves(rival, tenants, rents, start)
    }
  }
}

pub spec fn is_most_valuable(tenants: [Member]) -> Bool {
  every rival: List<Member> {
    if is_permutation(rival, tenants) { total_value(rival) <= total_value(tenants) }
  }
}

// No alternative is fairer, with any assignment.
pub spec fn is_fairest(tenants: [Member], rents: [Int], rent: Int) -> Bool {
  every rival: List<Member>, rival_rents: List<Int> {
    if is_permutation(rival, tenants) and is_alternative(rival, rival_rents, rent) {
      is_as_fair(tenants, rents, rival, rival_rents)
    }
  }
}

// No amount is further than `bound` from zero.
pub spec fn are_within(amounts: [Int], bound: Int) -> Bool {
  every amount in amounts { -bound <= amount <= bound }
}
