// Puts the assignment and the rents together.

import ./assignment
import ./market { Cents, Member, is_envy_free_to_a_cent, is_square, total_value }
import ./pricing
import ./welfare

// The tenant and the rent of each room.
pub data Split { tenants: List<Member>, rents: List<Int> }

pub fn fairest_split(members: [Member], rent: Cents) -> Split {
  require not members.is_empty(), is_square(members)

  // Each member gets one room, and no assignment has a higher total value.
  claim is_permutation(result.tenants, members)
  claim every rival: List<Member> {
    if is_permutation(rival, members) { total_value(rival) <= total_value(result.tenants) }
  }

  claim result.rents.sum() == rent
  claim is_envy_free_to_a_cent(result.tenants, result.rents)

  chosen = assignment.suited_to_limits(assignment.most_valuable(members))
  prove every rival: List<Member> {
    if is_permutation(rival, members) { total_value(rival) <= total_value(chosen.tenants) }
  } by {
    welfare.envy_free_is_most_valuable(chosen.tenants, chosen.prices, rival)
  }

  Split { tenants: chosen.tenants, rents: pricing.fairest_rents(chosen, rent) }
}
