// Small groups to test with, and slow, obvious answers for them. Nothing here calls the solver.
import ./market { Cents, Member, max_cents }

// With so few values, ties are common.
pub type Small = Int where 0 <= it <= 5
pub type GroupSize = Int where 1 <= it <= 5
pub data Figures { values: [Small; 5], limit: Small? }

pub fn group(size: GroupSize, figures: [Figures; 5]) -> List<Member> {
  List.filled_by(size, at => Member {
    name: "{at}",
    values: List.filled_by(size, room => Cents(figures[at].values[room])),
    limit: figures[at].limit else max_cents,
  })
}

pub fn member(name: Str, take values: List<Cents>, limit: Cents = max_cents) -> Member {
  Member { name, values, limit }
}

pub fn names(tenants: [Member]) -> Text { tenants.map(tenant => tenant.name).join(" ") }

pub fn assignments(members: [Member]) -> List<List<Member>> {
  var found: List<List<Member>> = [[]]
  for next in members {
    var longer = List<List<Member>>()
    for shorter in found {
      for at in 0..=shorter.size {
        var tenants = copy shorter
        tenants.insert(at, next)
        longer.push(tenants)
      }
    }

    found = longer
  }

  found
}

pub fn value_of(tenants: [Member]) -> Int {
  var total = 0
  for room, tenant in tenants { total += tenant.values[room] }
  total
}

pub fn most_envy(tenants: [Member], rents: [Int]) -> Int {
  var most = 0
  for room, tenant in tenants {
    for other, value in tenant.values {
      most = max(most, (value - rents[other]) - (tenant.values[room] - rents[room]))
    }
  }

  most
}

pub fn least_gain(tenants: [Member], rents: [Int]) -> Int {
  List.filled_by(rents.size, room => tenants[room].values[room] - rents[room]).min()
    else panic("no rooms")
}

// Zero if everyone is within their limit.
pub fn most_overrun(tenants: [Member], rents: [Int]) -> Int {
  var most = 0
  for room, tenant in tenants { most = max(most, rents[room] - tenant.limit) }
  most
}

// How far each member is over their limit, in the order of their names.
pub fn overruns(tenants: [Member], rents: [Int]) -> List<Int> {
  List
    .filled_by(rents.size, room => room)
    .sorted_by(room => tenants[room].name[..])
    .map(room => max(rents[room] - tenants[room].limit, 0))
}

pub data Outcome { overrun: Int, least_gain: Int }

// Tries every assignment with every list of rents, and returns the best outcome without any envy.
// `spread` is the largest value, which no two envy-free rents can differ by more than.
pub fn best_outcome(members: [Member], rent: Int, spread: Int) -> Outcome? {
  var outcomes = List<Outcome>()
  all_rents =
    rent_lists(members.size, rent, rent / members.size - spread, rent / members.size + spread)
  for tenants in assignments(members) {
    for rents in all_rents {
      if most_envy(tenants, rents) > 0 { continue }
      outcomes.push(Outcome {
        overrun: most_overrun(tenants, rents),
        least_gain: least_gain(tenants, rents),
      })
    }
  }

  copy outcomes.min_by(outcome => (outcome.overrun, -outcome.least_gain))
}

fn rent_lists(size: Int, total: Int, low: Int, high: Int) -> List<List<Int>> {
  if size == 1 { return [[total]] }
  var lists = List<List<Int>>()
  for last in low..=high {
    for others in rent_lists(size - 1, total - last, low, high) { lists.push(others + [last]) }
  }

  lists
}
