// Facts about envy-free rents that the solver's claims rest on. Nothing here runs.

import ./market {
  Member, is_envy_free, is_envy_free_to_a_cent, max_cents, is_favorite, surplus, total_value,
}

// The most that a member can gain from one of the first `count` rooms.
pub spec fn best_among(member: Member, rents: [Int], count: Int) -> Int {
  decreases count
  claim every room in 0..count { surplus(member, room, rents) <= result }
  claim count <= 0 or any room in 0..count { surplus(member, room, rents) == result }

  last = surplus(member, count - 1, rents)
  if count <= 1 { last } else { max(last, best_among(member, rents, count - 1)) }
}

pub spec fn best_surplus(member: Member, rents: [Int]) -> Int {
  best_among(member, rents, rents.size)
}

// If any rents make an assignment envy-free, then no assignment has a higher total value.
pub proof fn envy_free_is_most_valuable(tenants: [Member], rents: [Int], rival: [Member]) {
  require is_envy_free(tenants, rents), is_permutation(rival, tenants)
  claim total_value(rival) <= total_value(tenants)

  value_in_first(tenants, rents, rival, tenants.size)
}

proof fn value_in_first(tenants: [Member], rents: [Int], rival: [Member], count: Int) {
  require is_envy_free(tenants, rents), 0 <= count <= tenants.size, rival.size == tenants.size
  decreases count
  claim range_list(0, count).sum(room => rival[room].values.get(room) else 0)
      - rival[..count].sum(member => best_surplus(member, rents))
    <= range_list(0, count).sum(room => tenants[room].values.get(room) else 0)
      - tenants[..count].sum(member => best_surplus(member, rents))

  if count > 0 {
    value_in_first(tenants, rents, rival, count - 1)
    prove best_surplus(tenants[count - 1], rents) == surplus(tenants[count - 1], count - 1, rents)
    prove best_surplus(rival[count - 1], rents) >= surplus(rival[count - 1], count - 1, rents)
  }
}

// If `f` is nowhere lower on one list than on a permutation of it, then it's the same everywhere.
pub proof fn same_everywhere(a: [Member], b: [Member], f: fn(Member) -> Int) {
  require is_permutation(a, b), a.size == b.size, every at in 0..a.size { f(a[at]) <= f(b[at]) }
  claim every at in 0..a.size { f(a[at]) == f(b[at]) }

  permutation_sum(a, b, f)
}

// Rents that are envy-free for one assignment are envy-free for any other that has such rents.
pub proof fn rents_carry_over(tenants: [Member], prices: [Int], rival: [Member], rents: [Int]) {
  require is_envy_free(tenants, prices), is_envy_free(rival, rents), is_permutation(tenants, rival)
  claim is_envy_free(tenants, rents) and is_envy_free(rival, prices)

  prove every room in 0..tenants.size {
    best_surplus(tenants[room], prices) == surplus(tenants[room], room, prices)
      and best_surplus(rival[room], rents) == surplus(rival[room], room, rents)
      and best_surplus(tenants[room], rents) >= surplus(tenants[room], room, rents)
      and best_surplus(rival[room], prices) >= surplus(rival[room], room, prices)
  }

  same_everywhere(
    tenants,
    rival,
    member => best_surplus(member, prices) - best_surplus(member, rents),
  )
}

// If one rent were above the largest amount, its tenant would envy anyone who paid less than
// nothing. If one were below minus that amount, anyone who paid something would envy its tenant.
pub proof fn rent_is_bounded(tenants: [Member], rents: [Int], room: Int) {
  require is_envy_free_to_a_cent(tenants, rents), 0 <= rents.sum() <= max_cents
  require 0 <= room < rents.size
  claim -max_cents <= rents[room] <= max_cents
}
