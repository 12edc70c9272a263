import ./market { max_cents }
import ./model { Figures, GroupSize, assignments, group, member, names, value_of }

test "a member gives up their favorite room to one who needs it more" {
  members = [
    member("ann", [900, 800, 100]),
    member("bo", [100, 300, 200]),
    member("cy", [700, 0, 0]),
  ]
  expect names(most_valuable(members).tenants) == "cy ann bo"
}

test "the largest values are still compared to the cent" {
  members = [member("ann", [max_cents - 1, max_cents]), member("bo", [max_cents, max_cents])]
  expect names(most_valuable(members).tenants) == "bo ann"
}

test "no assignment has a higher total value" (size: GroupSize, figures: [Figures; 5]) {
  members = group(size, figures)
  tenants = most_valuable(members).tenants
  expect assignments(members).has(tenants)
  expect assignments(members).map(value_of).max() == value_of(tenants)
}

test "the final check notices a cent of envy" {
  tenants = [member("ann", [500, 300]), member("bo", [500, 300])]
  expect is_everyone_content(tenants, [200, 0])
  expect not is_everyone_content(tenants, [201, 0]) and not is_everyone_content(tenants, [199, 0])
}
