# Notes

## Open questions
1. **May a rent be negative?** The spec doesn't say. Sometimes every envy-free split pays someone to
   take a room, and sometimes only the one that's best for the worst-off member does. Both are
   allowed, since a floor of zero would break a rule that the spec does give. The report points it out.
2. **Must a member's figures add up to the rent?** The spec doesn't ask for it, so they're taken as
   given. "Worst-off" is the member whose room's worth, less its rent, is lowest. Someone who states
   low figures for every room therefore looks worse off, and is helped as far as envy allows. A group
   that minds can agree that everyone's figures add up to the rent. A low limit pays in the same way,
   and that agreement doesn't stop it.
3. **What are the rents when the limits can't be met?** The spec only asks that the report say so.
   The rents stay envy-free, and the largest amount by which anyone is over their limit is as small as
   it can be. That may put someone over a limit that could have been met on its own. With a rent of
   1,000, values of 700 and 300 with a limit of 100, and values of 400 and 600 with a limit of 500, the
   rents are 400 and 600, so both are over. The alternative is to meet as many limits as possible.
4. **May the rents give away a member's figures?** Helping the worst-off often leaves several members
   with the same gain, so one of them can add their own gain to another's rent and get that member's
   value for their room. In example/, that gives Ann the exact figures of Bo, Cy and Dee, and Eli's rent
   is Eli's limit. The spec's rule fixes the rents, so the alternative is to give up some of that rule.
5. **Should names that only look alike be refused?** "Bo" with and without a zero-width space count as
   two members, and a name of only invisible characters is accepted. Some scripts need such characters,
   so they're allowed. In the other direction, a bid's "Café" is refused if the suite encodes the
   accent differently. The alternative is to compare all names by how they look.

## Rules that must always hold
1. Each of us gets one room, and no other assignment has a higher total value.
2. Our rents add up to the suite's rent, to the cent.
3. By my own figures, no other room at its rent beats mine by more than a cent.
4. No envy-free rents within our limits would leave the worst-off of us better off, rounding aside.
5. I'm only asked for more than my limit if no envy-free rents meet all the limits, and then the
   report says so.
6. My explanation uses only my own figures and the shared report, and that report lists nobody's
   figures.

## Other rules
- A suite can have any number of rooms, and needs exactly one member for each.
- A bid has to value every room, by its exact name, and no others.
- The suite's rent, a value or a limit is from 0 to a trillion, in whole cents. The ceiling keeps the
  solver's arithmetic from overflowing. A room's rent is within a trillion of zero.
- A field that's unknown or repeated is refused, so that a misspelled "limit" isn't ignored.
- Two rooms, or two members, can't have names that differ only in case, in the spaces around them or
  in how an accent is encoded. `--explain` ignores the same differences.
- Envy ignores limits: a member can envy a room that they couldn't afford.
- Among assignments of the same total value, one that best suits the limits is chosen. Rounding
  aside, nobody is left over their limit where a change of rooms would help them and put nobody else
  further over. Any tie that's left depends on the members' names and the order of the rooms, and
  never on the order of the bids.
- Where exact rents have fractions of a cent, each is rounded up or down. Those who would be over
  their limit are rounded down first, and then those who are worst off.
- The report doesn't say whose limit wasn't met, or by how much. That member's explanation does.
- A rent may be more than the room is worth to its member, whose explanation then says so.
- The library refuses to explain a plan with a bid that it isn't fair by, such as one changed since.
