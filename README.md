# Fair rent

Assigns the rooms of a shared office suite, and sets rents at which no member would prefer another
member's room. It picks the assignment with the highest total value, and then the envy-free rents
that do the most for the worst-off member within everyone's spending limit. It's a library, with a
small command that drives it. NOTES.md has the choices made where the spec is silent.

## The command
Build it with `stet build src/fair-rent/main.stet -o tmp/fair-rent`. It takes one file for the suite:

    { "rent": 4200, "rooms": ["Corner", "Garden", "Loft", "Street", "Nook"] }

and one from each member, with what each room is worth to them per month and, if they like, a limit:

    {
      "member": "Eli",
      "values": { "Corner": 1000, "Garden": 900, "Loft": 800, "Street": 700, "Nook": 800 },
      "limit": 600
    }

It prints the report for the whole group:

    $ tmp/fair-rent example/suite.json example/bids/*.json
    Room    Member      Rent
    Corner  Ann     1,087.50
    Garden  Bo        887.50
    Loft    Cy        887.50
    Street  Dee       737.50
    Nook    Eli       600.00
    Total           4,200.00

    By their own figures, nobody prefers another room at its rent by more than a cent.
    Nobody's rent is above their spending limit.

or one member's private explanation:

    $ tmp/fair-rent example/suite.json example/bids/*.json --explain Eli
    Eli, you have Nook for 600.00 a month.

    Room          Worth to you      Rent  Your gain
    Nook (yours)        800.00    600.00     200.00
    Garden              900.00    887.50      12.50
    Street              700.00    737.50     -37.50
    Corner            1,000.00  1,087.50     -87.50
    Loft                800.00    887.50     -87.50

    Your gain is what a room is worth to you, less its rent.
    Your room is your best deal, by 187.50 over Garden.
    Your rent is within your limit of 600.00.

If the limits can't all be met without envy, the report says so, and the exit code is still 0. It's 1
for a mistake in the input, 2 for a bad command line or an unreadable file, and 3 for lost output.

Whoever runs the command can read every bid, so choose someone whom the group trusts. The report
lists no values or limits, but the rents can give some away. Here Eli's rent is Eli's limit. The other
four all gain the same amount, so each could work out what the others' rooms are worth to them.

## The library
It does no input or output. Add this folder to your project with `stet add DIR office/fair_rent`, and
then write:

```stet
import office/fair_rent { Bid, Suite }
import office/fair_rent/explanation
import office/fair_rent/wording

fn main() {
  suite = Suite { rent: 1000, rooms: ["Window", "Nook"] }
  ann = Bid { member: "Ann", values: Map.of_pairs([("Window", 700), ("Nook", 300)]), limit: 500 }
  bo = Bid { member: "Bo", values: Map.of_pairs([("Window", 400), ("Nook", 600)]) }

  plan = fair_rent.divide(suite, [ann, bo])  // This fails if the bids don't fit the suite.
  Console.print(wording.report(plan))
  Console.print(wording.letter(explanation.explain(plan, ann)))
}
```

## What's proved and what's tested
**Proved** of `divide`, in terms of the members' own bids (src/terms.stet defines the terms):
- Valid bids always get a plan, and any others are refused. Valid means at least one room, one bid
  for each room, no two names alike, and a value in every bid for just those rooms. It never panics
  and always ends, given enough memory and time.
- Each member gets one room, and no other assignment has a higher total value.
- The rents add up to the suite's rent to the cent.
- By their own bid, nobody prefers another room at its rent by more than a cent.
- The plan says that the limits are met exactly when every rent is within its member's limit.
- If any rival split meets the limits, the plan meets them, and its worst-off member does at least
  as well as that split's. If none does, no rival has a smaller worst overrun.
- Nobody is over their limit needlessly: no rival split with the same rent for each room helps a
  member who is over without putting another further over. This says nothing of a plan in which
  rounding leaves a cent of envy.

A rival split has any assignment, and rents in whole cents that leave no envy at all. Its rents may
add up to more than the suite's, so that it can stand for exact rents that have been rounded up.

**Proved** of `explain`:
- Every member of a plan gets an explanation from the bid that the plan was made from. A bid is
  refused exactly when it has no room in the plan, lacks a value for one of the plan's rooms, or
  shows more than a cent of envy, or a broken limit that the plan says is met. It never panics.
- Each worth and limit in it comes from that member's bid, and each rent from the shared plan.
- Their own room is the one that the plan gives them. Each other room is there once, with the best
  for them first, and the letter compares their room with that one.

**Proved** of the command: given the files as read, any answer is the report of the plan for all the
bids, or with `--explain`, the letter for the member named, from their bid and that plan.

**Kept by the types:** `report` is only given the plan, which has no field for a value or a limit, and
`explain` only the plan and one bid. Nothing is proved about what the rents themselves give away.
A `Plan` that you build yourself isn't checked, and `report` takes it to be fair.

**Checked as they're read:** the range of each amount, and that each name is fit to print. Whether
two names are alike is up to `unicode.name_key`, which the proofs take as it is.

**Only tested:** the printed text and the figures in it, reading the files, that the command finds the
member named, which reason a refusal gives, the exit codes, that the order of the bids makes no
difference, who gets a spare cent, and speed. Small groups are also compared with a search of all
assignments and rents. The built command is run on 800 members, who take a few seconds, with or
without ties, and the library example above is run in a new project.
