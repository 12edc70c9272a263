// A ring of moves, which is how an assignment changes.

import ./market { Member }

// The tenant of `start` goes to moves[start], that room's tenant to their own move, and so on,
// until someone moves into `start`. Rooms that this doesn't reach may have moves too, which aren't
// made.
pub type Ring {
  pub readonly start: Int,
  pub readonly moves: List<Int>,
  pub readonly distances: ProofOnly<Distances>,
}
  claim lead_to(@start, @moves, @distances) and is_linked(@distances, @moves[@start])

// For each room, how many moves lead from it to the start, or -1 if they aren't known to.
pub spec data Distances { of: List<Int> }

pub fn Ring.new(start: Int, take moves: List<Int>, distances: ProofOnly<Distances>) -> Ring {
  proved require lead_to(start, moves, distances) and is_linked(distances, moves[start])

  Ring { start, moves, distances }
}

pub fn move_around(edit tenants: List<Member>, ring: Ring) {
  proved require ring.moves.size <= tenants.size
  claim never panics
  claim terminates
  claim is_permutation(tenants, old tenants)

  // The start gets a new tenant, and anyone who changes rooms makes their own move.
  claim any origins: List<Int> { are_origins(ring, old tenants, tenants, origins) }

  spec var origins = range_list(0, tenants.size)
  var room = ring.moves[ring.start]
  while room != ring.start {
    decreases ring.distances.of[room]
    invariant is_linked(ring.distances, room) and is_permutation(tenants, old tenants)
    invariant is_permutation(origins, range_list(0, tenants.size)) and origins.size == tenants.size
    invariant has_move(ring, origins[ring.start], room)
    invariant every other, origin in origins {
      0 <= origin < tenants.size
        and tenants[other] == (old tenants)[origin]
        and (other == ring.start
          or origin == other
          or (is_linked(ring.distances, other)
            and ring.distances.of[other] > ring.distances.of[room]
            and has_move(ring, origin, other)))
    }

    tenants.swap(ring.start, room)
    spec origins = origins.swapped(ring.start, room)
    room = ring.moves[room]
  }
}

pub spec fn is_linked(distances: Distances, room: Int) -> Bool {
  0 <= room < distances.of.size and distances.of[room] >= 0
}

// Each linked room's move is nearer to `start`, so following the moves ends there.
pub spec fn lead_to(start: Int, moves: [Int], distances: Distances) -> Bool {
  distances.of.size == moves.size and is_linked(distances, start) and every room in 0..moves.size {
    if room != start and is_linked(distances, room) {
      is_linked(distances, moves[room]) and distances.of[moves[room]] < distances.of[room]
    }
  }
}

// At first, only the start itself is linked.
pub spec fn only_start(start: Int, size: Int) -> Distances {
  Distances { of: range_list(0, size).map(room => if room == start { 0 } else { -1 }) }
}

// The tenant of `room` will move to `next`, which is linked already.
pub spec fn with_link(distances: Distances, room: Int, next: Int) -> Distances {
  Distances { of: distances.of.with_item_at(room, (distances.of.get(next) else 0) + 1) }
}

spec fn has_move(ring: Ring, from: Int, to: Int) -> Bool {
  is_linked(ring.distances, from) and ring.moves[from] == to
}

// `origins` gives the room that each member came from. They made their own move, or else they
// stayed, which the tenant of the start doesn't.
pub spec fn are_origins(ring: Ring, before: [Member], after: [Member], origins: [Int]) -> Bool {
  origins.size == before.size == after.size
    and is_permutation(origins, range_list(0, before.size))
    and every room, origin in origins {
      0 <= origin < before.size
        and after[room] == before[origin]
        and ((origin == room and room != ring.start) or has_move(ring, origin, room))
    }
}
