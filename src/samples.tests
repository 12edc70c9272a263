// Suites and bids for the tests of the library's public calls.
import ./fair_rent { Amount, Bid, Name, Suite }

pub fn two_rooms(rent: Amount = 1000) -> Suite { Suite { rent, rooms: ["Window", "Nook"] } }

pub fn bid(take member: Name, window: Amount, nook: Amount, limit: Amount? = none) -> Bid {
  Bid { member, values: Map.of_pairs([("Nook", nook), ("Window", window)]), limit }
}
