// Puts the assignment and the rents together.

import ./assignment
import ./market {
  Cents, Member, everyone_gains, has_no_needless_overrun, is_alternative, is_as_fair,
  is_envy_free_to_a_cent, is_square, max_cents, total_value,
}
import ./pricing
import ./welfare

// The tenant and the rent of each room.
pub data Split { tenants: List<Member>, rents: List<Int> }

pub fn fairest_split(members: [Member], rent: Cents) -> Split {
  require not members.is_empty(), is_square(members)
  claim never panics
  claim terminates

  // Each member gets one room, and no assignment has a higher total value.
  claim is_permutation(result.tenants, members)
  claim every rival: List<Member> {
    if is_permutation(rival, members) { total_value(rival) <= total_value(result.tenants) }
  }

  claim result.rents.sum() == rent
  claim is_envy_free_to_a_cent(result.tenants, result.rents)

  // So each rent fits in a plan, and a member who sets no limit is never over it.
  claim every room_rent in result.rents { -max_cents <= room_rent <= max_cents }

  // No envy-free split does better on the limits or for the worst-off member, with any assignment.
  claim every rival: List<Member>, rival_rents: List<Int> {
    if is_permutation(rival, members) and is_alternative(rival, rival_rents, rent) {
      is_as_fair(result.tenants, result.rents, rival, rival_rents)
    }
  }

  // And no change of rooms at these rents helps someone who is over their limit at no cost to
  // others.
  claim has_no_needless_overrun(result.tenants, result.rents)

  chosen = assignment.suited_to_limits(assignment.most_valuable(members))
  prove every rival: List<Member> {
    if is_permutation(rival, members) { total_value(rival) <= total_value(chosen.tenants) }
  } by {
    welfare.envy_free_is_most_valuable(chosen.tenants, chosen.prices, rival)
  }

  rents = pricing.fairest_rents(chosen, rent)
  prove every rival: List<Member>, rival_rents: List<Int> {
    if is_permutation(rival, members) and is_alternative(rival, rival_rents, rent) {
      is_as_fair(chosen.tenants, rents, rival, rival_rents)
    }
  } by {
    prove is_permutation(rival, chosen.tenants) and is_permutation(chosen.tenants, rival)
    welfare.rents_carry_over(chosen.tenants, chosen.prices, rival, rival_rents)
    prove every least: Int {
      if everyone_gains(rival, rival_rents, least) {
        everyone_gains(chosen.tenants, rival_rents, least)
      }
    }
  }

  prove every room in 0..rents.size { -max_cents <= rents[room] <= max_cents } by {
    welfare.rent_is_bounded(chosen.tenants, rents, room)
  }

  Split { tenants: chosen.tenants, rents }
}
