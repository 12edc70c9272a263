// Suites and bids for the tests of the library's public calls.
import /fair_rent { Amount, Bid, Money, Name, Suite }
import ./market { Cents, Member, max_cents }

pub fn two_rooms(rent: Amount = 1000) -> Suite { Suite { rent, rooms: ["Window", "Nook"] } }

pub fn bid(take member: Name, window: Amount, nook: Amount, limit: Amount? = none) -> Bid {
  Bid { member, values: Map.of_pairs([("Nook", nook), ("Window", window)]), limit }
}

pub fn numbered_rooms(size: Size, rent: Cents) -> Suite {
  Suite {
    rent: Amount(Money.units(rent)),
    rooms: List.filled_by(size, room => Name("room {room}")),
  }
}

// A bid for those numbered rooms.
pub fn bid_of(member: Member) -> Bid {
  var values = Map<Text, Amount>()
  for room, value in member.values { values["room {room}"] = Amount(Money.units(value)) }
  limit: Amount? = if member.limit == max_cents { none } else { Amount(Money.units(member.limit)) }
  Bid { member: Name(member.name), values, limit }
}
