import ./fair_rent { Share, divide }
import ./src/samples { bid, two_rooms }

fn sample_plan() -> Plan {
  divide(two_rooms(), [bid("Ann", 700, 300, limit: 600), bid("Bo", 400, 600)])
}

test "an explanation sets the member's own values beside the rents" {
  expect explain(sample_plan(), bid("Bo", 400, 600)) == Explanation {
    member: "Bo",
    own: Choice { room: "Nook", worth: 600, rent: 450 },
    others: [Choice { room: "Window", worth: 400, rent: 550 }],
    limit: none,
  }
}

test "other members' figures make no difference unless they change the plan" {
  ann = bid("Ann", 700, 300, limit: 600)
  other_plan = divide(two_rooms(), [ann, bid("Bo", 123.45, 600, limit: 987)])
  expect explain(other_plan, ann) == explain(sample_plan(), ann)
}

test "a bid that the plan isn't fair by is refused" {
  expect explain(sample_plan(), bid("Cy", 700, 300)) fails :bid_not_in_plan("Cy")
  expect explain(sample_plan(), bid("Ann", 700, 600.02)) fails :bid_not_in_plan("Ann")
  expect explain(sample_plan(), bid("Ann", 700, 300, limit: 549.99)) fails :bid_not_in_plan("Ann")
}

test "a plan can't hold a rent that would overflow a gain" {
  expect Rent.of(Money.units(Int.min_value())) is none

  most: Amount = 1_000_000_000_000
  plan = Plan {
    shares: [
      Share { room: "Window", member: "Ann", rent: -1_000_000_000_000 },
      Share { room: "Nook", member: "Bo", rent: 1_000_000_000_000 },
    ],
    are_limits_met: true,
  }

  expect explain(plan, bid("Ann", most, 0)).own.gain() == 2_000_000_000_000
}

test "every member of a plan gets an explanation" (values: [u8; 4], limits: [u8?; 2], rent: u8) {
  bids = [
    bid("Ann", cents(values[0]), cents(values[1]), limits[0].map(cents)),
    bid("Bo", cents(values[2]), cents(values[3]), limits[1].map(cents)),
  ]

  plan = divide(two_rooms(cents(rent)), bids)
  expect bids.map(one => explain(plan, one).own.rent).sum() == cents(rent)
}

fn cents(count: u8) -> Amount { Amount(Money.units(count)) }
