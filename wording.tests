import json
import ./fair_rent { Amount, Bid, Suite, divide }
import ./src/model { Figures, GroupSize, Small, group }
import ./src/samples { bid, bid_of, numbered_rooms, two_rooms }

const example_suite: [u8] = embed "example/suite.json"
const example_bids = embed "example/bids/"

fn letter_to(reader: Bid, other: Bid, rent: Amount = 1000) -> Text {
  letter(explanation.explain(divide(two_rooms(rent), [reader, other]), reader))
}

test "the report has the rooms, the rents and their total" {
  expect report(divide(two_rooms(), [bid("Ann", 700, 300), bid("Bo", 400, 600)])) == """
    Room    Member      Rent
    Window  Ann       550.00
    Nook    Bo        450.00
    Total           1,000.00

    By their own figures, nobody prefers another room at its rent by more than a cent.
    Nobody's rent is above their spending limit.

    """
}

test "the report says that the limits can't be met, but not whose" {
  expect report(divide(two_rooms(), [bid("Ann", 700, 300, limit: 123), bid("Bo", 400, 600)])) == """
    Room    Member      Rent
    Window  Ann       400.00
    Nook    Bo        600.00
    Total           1,000.00

    By their own figures, nobody prefers another room at its rent by more than a cent.
    The spending limits can't all be met without envy. These rents come as close as they can.

    """
}

test "a letter has the member's own figures" {
  expect letter_to(bid("Ann", 700, 300, limit: 550), bid("Bo", 400, 600)) == """
    Ann, you have Window for 550.00 a month.

    Room            Worth to you    Rent  Your gain
    Window (yours)        700.00  550.00     150.00
    Nook                  300.00  450.00    -150.00

    Your gain is what a room is worth to you, less its rent.
    Your room is your best deal, by 300.00 over Nook.
    Your rent is within your limit of 550.00.

    """
}

test "a letter says how far the rent is over the limit" {
  expect letter_to(bid("Ann", 700, 300, limit: 123), bid("Bo", 400, 600)).ends_with(
    "Your rent is 277.00 over your limit of 123.00, as no envy-free rents meet every limit.\n"
  )
}

test "a letter owns up to a tie, a rounded cent and a loss" {
  ann = bid("Ann", 600, 600)
  bo = bid("Bo", 500, 500)
  expect letter_to(ann, bo).contains("No room is a better deal for you, and")
  expect letter_to(ann, bo, rent: 1000.01).contains("is 0.01 better for you, only because")
  expect letter_to(bo, ann, rent: 1100)
    .ends_with("Your rent is 50.00 more than your room is worth to you.\n")
}

test "a negative rent is spelled out" {
  // Both gain 2,000 at rents of 3,000 and -2,000.
  ann = bid("Ann", 5000, 0)
  bo = bid("Bo", 4000, 0)
  expect report(divide(two_rooms(), [ann, bo])).contains("Nook    Bo      -2,000.00\n")
  expect report(divide(two_rooms(), [ann, bo])).ends_with("pay that member to take the room.\n")
  expect letter_to(bo, ann).starts_with("Bo, you have Nook and are paid 2,000.00 a month.\n")
}

test "a lone member has nothing to compare with" {
  ann = Bid { member: "Ann", values: Map.of_pairs([("Loft", Amount(900))]) }
  plan = divide(Suite { rent: 800, rooms: ["Loft"] }, [ann])
  expect letter(explanation.explain(plan, ann)).ends_with("less its rent.\n")
}

test "a letter lists the other rooms from best to worst, and compares with the best" {
  // These are the files in example/, and this is the letter in README.md.
  suite = json.decode_strict<Suite>(example_suite)
  bids = example_bids.map(((_, contents)) => json.decode_strict<Bid>(contents))
  eli = bids.first_where(one => one.member == "Eli") else panic("Eli has a bid")
  expect letter(explanation.explain(divide(suite, bids), eli)) == """
    Eli, you have Nook for 600.00 a month.

    Room          Worth to you      Rent  Your gain
    Nook (yours)        800.00    600.00     200.00
    Garden              900.00    887.50      12.50
    Street              700.00    737.50     -37.50
    Corner            1,000.00  1,087.50     -87.50
    Loft                800.00    887.50     -87.50

    Your gain is what a room is worth to you, less its rent.
    Your room is your best deal, by 187.50 over Garden.
    Your rent is within your limit of 600.00.

    """
}

// The figures are a few cents each, so ties, rounded cents and rents right at a limit are common.
test "each verdict is true by the member's own figures" (
  size: GroupSize,
  figures: [Figures; 5],
  rent: Small,
) {
  members = group(size, figures)
  plan = divide(numbered_rooms(size, rent), members.map(bid_of))
  var is_anyone_over = false
  for member in members {
    text = letter(explanation.explain(plan, bid_of(member)))
    own = plan.shares.find_where(share => share.member == member.name) else panic("no room")
    rents = plan.shares.map(share => share.rent.units)
    var gains = List.filled_by(size, room => member.values[room] - rents[room])
    own_gain = gains.remove(own)

    expect text.starts_with("{member.name}, you have room {own} ")
    for room in 0..size {
      expect text.count(if room == own { "\nroom {room} (yours)" } else { "\nroom {room}  " }) == 1
    }

    expect text.contains("more than your room is worth") == (own_gain < 0)
    if gains.max() is some(best_other) {
      lead = own_gain - best_other
      expect text.contains("best deal, by {Money.units(lead).text()} over") == (lead > 0)
      expect text.contains("is just as good") == (lead == 0)
      expect text.contains("is 0.01 better for you") == (lead < 0)
    }

    is_over = rents[own] > member.limit
    expect text.contains("over your limit") == is_over
    expect text.contains("within your limit") == (bid_of(member).limit is not none and not is_over)
    if is_over { is_anyone_over = true }
  }

  expect report(plan).contains("can't all be met") == is_anyone_over
  expect report(plan).contains("A negative rent") == plan.shares.any(share => share.rent.units < 0)
}
