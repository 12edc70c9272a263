import ./market { max_cents }
import ./model {
  Figures, GroupSize, Outcome, assignments, best_outcome, group, least_gain, member, most_envy,
  most_overrun, names, overruns, value_of,
}

test "of two who value the rooms alike, the one with a limit gets the cheaper room" {
  ann = member("ann", [700, 300], limit: 300)
  bo = member("bo", [700, 300])
  split = fairest_split(each([ann, bo], [bo, ann]), 1000)
  expect names(split.tenants) == "bo ann" and split.rents == [700, 300]
}

test "a limit is met by a ring of three moves, where no swap would do" {
  members = [
    member("ann", [600, 300, 0], limit: 300),
    member("bo", [0, 300, 100]),
    member("cy", [600, 0, 100]),
  ]

  split = fairest_split(each(assignments(members)), 1000)
  expect names(split.tenants) == "cy ann bo" and split.rents == [600, 300, 100]
}

test "a tie is settled for one pair even though another member is more tightly limited" {
  members = [
    member("ann", [700, 300, 0], limit: 300),
    member("bo", [700, 300, 0]),
    member("cy", [0, 0, 500], limit: 0),
  ]

  split = fairest_split(each(assignments(members)), 1000)
  expect names(split.tenants) == "bo ann cy" and split.rents == [700, 300, 0]
}

test "a member who is over their limit anyway moves aside, so that another's limit is met" {
  // Cy is over the limit in either of the first two rooms, which have the same rent.
  members = [
    member("ann", [480, 480, 420], limit: 400),
    member("bo", [480, 420, 420]),
    member("cy", [480, 480, 360], limit: 350),
  ]

  split = fairest_split(each(assignments(members)), 1260)
  expect names(split.tenants) == "bo cy ann" and split.rents == [440, 440, 380]
}

test "the largest amounts never run into the limit of someone who set none" (is_high: [Bool; 9]) {
  members = List.filled_by(
    3,
    at => member("{at}", List.filled_by(3, room => if is_high[at * 3 + room] {
      max_cents
    } else {
      0
    })),
  )
  split = fairest_split(members, each(0, max_cents))
  expect most_overrun(split.tenants, split.rents) == 0
    and most_envy(split.tenants, split.rents) <= 1
}

type Rent = Int where 0 <= it <= 15

test "the split is the most valuable, adds up and is free of envy" (
  size: GroupSize,
  figures: [Figures; 5],
  rent: Rent,
) {
  members = group(size, figures)
  split = fairest_split(members, rent)
  expect assignments(members).has(split.tenants)
  expect assignments(members).map(value_of).max() == value_of(split.tenants)
  expect split.rents.sum() == rent and most_envy(split.tenants, split.rents) <= 1
}

type UpToThree = Int where 1 <= it <= 3
type UpToFour = Int where 1 <= it <= 4

// With three members or fewer, and every amount a multiple of 6, the exact rents are whole cents.
test "where nothing is rounded, the split matches a search of all splits" (
  size: UpToThree,
  figures: [Figures; 5],
  rent: Rent,
) {
  members = group(size, figures).map(one => Member {
    ..one,
    values: one.values.map(value => Cents(value * 6)),
    limit: if one.limit == max_cents { max_cents } else { one.limit * 6 },
  })

  Split { tenants, rents } = fairest_split(members, rent * 6)
  expect most_envy(tenants, rents) == 0
  expect best_outcome(members, rent * 6, 30)
    == Outcome { overrun: most_overrun(tenants, rents), least_gain: least_gain(tenants, rents) }
}

test "a rounded split is no worse than any exact one" (
  size: UpToFour,
  figures: [Figures; 5],
  rent: Rent,
) {
  expect_no_better_split(group(size, figures), rent, spread: 5)
}

// Ties between assignments are rare in the tests above. Here each room is worth 0 or 2 to a member,
// and each limit is 0, 1 or 2, so they're common.
test "every small group of three does as well as a search of all splits" {
  set_time_limit(120s)
  for pattern in 0..512 {
    for limits in 0..27 {
      members = List.filled_by(
        3,
        at => member(
          "{at}",
          List.filled_by(3, room => Cents(((pattern >> (at * 3 + room)) & 1) * 2)),
          limit: Cents(limits / 3.pow(at) % 3),
        ),
      )

      expect_no_better_split(members, 3, spread: 2)
    }
  }
}

fn expect_no_better_split(members: [Member], rent: Cents, spread: Int) {
  Split { tenants, rents } = fairest_split(members, rent)
  if best_outcome(members, rent, spread) is some(best) {
    expect most_overrun(tenants, rents) <= best.overrun
    if best.overrun == 0 { expect least_gain(tenants, rents) >= best.least_gain }
  }
}

// At these prices, each member likes some of the rooms equally, so many assignments tie.
test "in every such group of three, nobody is over their limit needlessly" {
  set_time_limit(120s)
  prices = each([6, 6, 0], [6, 0, 0], [12, 6, 0])
  for likes in 0..512 {
    for limits in 0..27 {
      members = List.filled_by(
        3,
        at => member(
          "{at}",
          List.filled_by(3, room => Cents(prices[room] + ((likes >> (at * 3 + room)) & 1) * 6)),
          limit: Cents(limits / 3.pow(at) % 3 * 3),
        ),
      )

      // A change of rooms that suits one member's limit better has to suit another's worse.
      Split { tenants, rents } = fairest_split(members, Cents(prices.sum()))
      ours = overruns(tenants, rents)
      for rival in assignments(members).filter(rival => most_envy(rival, rents) == 0) {
        theirs = overruns(rival, rents)
        expect theirs == ours or any at in 0..3 { theirs[at] > ours[at] }
      }
    }
  }
}
