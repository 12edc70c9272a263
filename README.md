# Fair rent

Assigns the rooms of a shared office suite, and sets rents at which no member would prefer another
member's room. It picks the assignment with the highest total value, and then the envy-free rents
that do the most for the worst-off member within everyone's spending limit. It's a library, with a
small command that drives it. NOTES.md has the choices made where the spec is silent.

## The command
Build it with `stet build`, which writes tmp/main. It takes one file for the suite:

    { "rent": 4200, "rooms": ["Corner", "Garden", "Loft", "Street", "Nook"] }

and one from each member, with what each room is worth to them per month and, if they like, a limit:

    {
      "member": "Eli",
      "values": { "Corner": 1000, "Garden": 900, "Loft": 800, "Street": 700, "Nook": 800 },
      "limit": 600
    }

It prints the report for the whole group:

    $ tmp/main example/suite.json example/bids/*.json
    Room    Member      Rent
    Corner  Ann     1,087.50
    Garden  Bo        887.50
    Loft    Cy        887.50
    Street  Dee       737.50
    Nook    Eli       600.00
    Total           4,200.00

    By their own figures, nobody prefers another room at its rent by more than a cent.
    Nobody's rent is above their spending limit.

or one member's private explanation:

    $ tmp/main example/suite.json example/bids/*.json --explain Eli
    Eli, you have Nook for 600.00 a month.

    Room          Worth to you      Rent  Your gain
    Nook (yours)        800.00    600.00     200.00
    Garden              900.00    887.50      12.50
    Street              700.00    737.50     -37.50
    Corner            1,000.00  1,087.50     -87.50
    Loft                800.00    887.50     -87.50

    Your gain is what a room is worth to you, less its rent.
    Your room is your best deal, by 187.50 over Garden.
    Your rent is within your limit of 600.00.

If the limits can't all be met without envy, the report says so, and the exit code is still 0. It's 1
for a mistake in the input, 2 for a bad command line or an unreadable file, and 3 for lost output.

Whoever runs the command can read every bid, so choose someone whom the group trusts. The report
shows no values or limits, though a rent can hint at one, as Eli's does here.

## The library
It does no input or output. From a file in src/:

```stet
import ./explanation
import ./fair_rent { Bid, Suite }
import ./wording

fn main() {
  suite = Suite { rent: 1000, rooms: ["Window", "Nook"] }
  ann = Bid { member: "Ann", values: Map.of_pairs([("Window", 700), ("Nook", 300)]), limit: 500 }
  bo = Bid { member: "Bo", values: Map.of_pairs([("Window", 400), ("Nook", 600)]) }

  plan = fair_rent.divide(suite, [ann, bo])  // This fails if the bids don't fit the suite.
  Console.print(wording.report(plan))
  Console.print(wording.letter(explanation.explain(plan, ann)))
}
```

## What's proved, checked and tested
**Proved** of every plan that `divide` returns:
- Each member gets one room, and the rents add up to the suite's rent to the cent.
- By their own bid, nobody prefers another room at its rent by more than a cent.
- The plan says that the limits are met exactly when every rent is within its member's limit.

**Proved** of every split that the solver returns (src/solver.stet), where rooms and members are
numbered. That `divide` passes this same split on is tested.
- No assignment has a higher total value.
- If any split meets the limits with no envy at all, this one meets them, and its worst-off member
  does at least as well as that split's, to the cent.
- If none does, no split without envy has a smaller worst overrun, in whole cents.

**Proved** of every explanation: each worth and limit in it comes from that member's bid, and each
rent from the shared plan.

**Checked on every call:** the search for an assignment isn't itself proved. It ends by checking that
its answer comes with prices at which nobody envies anybody, and panics if not. The proofs about
total value, envy and fairness build on that check.

**Only tested:** that valid bids always get a plan and an explanation, that the order of the bids makes
no difference, who gets a spare cent, reading the files, and the printed text. Small groups are
compared with a search of all assignments and rents, and the built program is run on 200 members.
Those take under a second, but 800 members who all value the rooms alike take over a minute.
