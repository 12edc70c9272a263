import random
import ./src/model { Figures, GroupSize, Small, group, most_envy, most_overrun }
import ./src/samples { bid, bid_of, numbered_rooms, two_rooms }

test "rooms are matched by name, and listed in the suite's order" {
  expect divide(two_rooms(), [bid("Ann", 400, 600), bid("Bo", 700.50, 300)]) == Plan {
    shares: [
      Share { room: "Window", member: "Bo", rent: 550.25 },
      Share { room: "Nook", member: "Ann", rent: 449.75 },
    ],
    are_limits_met: true,
  }
}

test "the plan says whether the limits are met, to the cent" {
  expect divide(two_rooms(), [bid("Ann", 700, 300, limit: 400), bid("Bo", 400, 600)]).are_limits_met
  expect not divide(two_rooms(), [
    bid("Ann", 700, 300, limit: 399.99),
    bid("Bo", 400, 600),
  ]).are_limits_met
}

test "a limit of zero is a limit" {
  expect not divide(two_rooms(), [
    bid("Ann", 500, 500, limit: 0),
    bid("Bo", 500, 500),
  ]).are_limits_met
}

test "the largest amounts are divided exactly" {
  most: Amount = 1_000_000_000_000
  plan = divide(two_rooms(most), [bid("Ann", most, 0), bid("Bo", most, 0)])
  expect plan.shares.map(share => share.rent) == [most, 0] and plan.are_limits_met
}

test "a suite and bids that don't fit together are refused" {
  ann = bid("Ann", 700, 300)
  expect divide(Suite { rent: 0, rooms: [] }, []) fails :no_rooms
  expect divide(Suite { rent: 0, rooms: ["Nook", "nook "] }, []) fails :repeated_room("nook ")
  expect divide(two_rooms(), [ann, bid("ANN", 1, 2)]) fails :repeated_member("ANN")
  expect divide(two_rooms(), [ann]) fails :wrong_group_size(rooms: 2, members: 1)
  expect divide(two_rooms(), [ann, bid("Bo", 1, 2), bid("Cy", 1, 2)]) fails :wrong_group_size(
    rooms: 2,
    members: 3,
  )

  var bo = bid("Bo", 400, 600)
  _ = bo.values.swap_remove("Nook")
  expect divide(two_rooms(), [ann, bo]) fails :missing_value(member: "Bo", room: "Nook")
  bo.values["Nok"] = 600
  expect divide(two_rooms(), [ann, bo]) fails :unknown_room(member: "Bo", room: "Nok")
}

test "a name has to be fit to print" {
  expect is_printable_name("Zoë van Dijk")
    and not is_printable_name(each("", " ", "a\nb", "\u{1b}[2J"))
}

test "the plan is the solver's split, whatever the order of the bids" (
  size: GroupSize,
  figures: [Figures; 5],
  rent: Small,
  seed: u64,
) {
  members = group(size, figures)
  suite = numbered_rooms(size, rent)
  var bids = members.map(bid_of), rng = random.new(seed)
  rng.shuffle(edit bids)

  plan = divide(suite, bids)
  split = solver.fairest_split(members, rent)
  expect plan.shares.map(share => Text(share.member)) == split.tenants.map(tenant => tenant.name)
  expect plan.shares.map(share => share.rent.units) == split.rents
  expect plan.are_limits_met == (most_overrun(split.tenants, split.rents) == 0)
}
