// Small groups to test with, and slow, obvious answers for them. Nothing here calls the solver.
import ./market { Cents, Member, max_cents }

// With so few values, ties are common.
pub type Small = Int where 0 <= it <= 5
pub type GroupSize = Int where 1 <= it <= 5
pub data Figures { values: [Small; 5], limit: Small? }

pub fn group(size: GroupSize, figures: [Figures; 5]) -> List<Member> {
  List.filled_by(size, at => Member {
    name: "{at}",
    values: List.filled_by(size, room => Cents(figures[at].values[room])),
    limit: figures[at].limit else max_cents,
  })
}

pub fn member(name: Str, take values: List<Cents>, limit: Cents = max_cents) -> Member {
  Member { name, values, limit }
}

pub fn names(tenants: [Member]) -> Text { tenants.map(tenant => tenant.name).join(" ") }

pub fn assignments(members: [Member]) -> List<List<Member>> {
  var found: List<List<Member>> = [[]]
  for next in members {
    var longer = List<List<Member>>()
    for shorter in found {
      for at in 0..=shorter.size {
        var tenants = copy shorter
        tenants.insert(at, next)
        longer.push(tenants)
      }
    }

    found = longer
  }

  found
}

pub fn value_of(tenants: [Member]) -> Int {
  var total = 0
  for room, tenant in tenants { total += tenant.values[room] }
  total
}

pub fn most_envy(tenants: [Member], rents: [Int]) -> Int {
  var most = 0
  for room, tenant in tenants {
    for other, value in tenant.values {
      most = max(most, (value - rents[other]) - (tenant.values[room] - rents[room]))
    }
  }

  most
}
