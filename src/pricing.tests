import ./model { Figures, GroupSize, group, member, most_envy }

fn rents_for(members: [Member], rent: Cents) -> List<Int> {
  fairest_rents(assignment.most_valuable(members), rent)
}

test "everyone gains the same where envy allows it" {
  expect rents_for([member("ann", [700, 300]), member("bo", [400, 600])], 1000) == [550, 450]
}

test "the worst-off member is helped until someone would envy them" {
  // Equal gains would take rents of 800 and 200, and then Ann would want Bo's room.
  expect rents_for([member("ann", [1000, 600]), member("bo", [300, 400])], 1000) == [700, 300]
}

test "a lone member pays the whole rent, whatever the room is worth" {
  expect rents_for([member("ann", [3])], 1000) == [1000]
}

test "a rent is negative if nothing else ends the envy" {
  expect rents_for([member("ann", [1000, 0]), member("bo", [1000, 0])], 400) == [700, -300]
}

test "a spare cent goes to a member who is worst off" {
  // Bo and Cy gain 333 each before it, and Ann gains 633.
  members = [member("ann", [900, 900, 0]), member("bo", [600, 600, 0]), member("cy", [0, 0, 800])]
  expect rents_for(members, 1000) == [267, 266, 467]
}

test "the rents add up, and envy is at most a cent" (
  size: GroupSize,
  figures: [Figures; 5],
  rent: u8,
) {
  best = assignment.most_valuable(group(size, figures))
  rents = fairest_rents(best, rent)
  expect rents.sum() == rent and most_envy(best.tenants, rents) <= 1
}

test "a limit moves rent onto the others" {
  expect rents_for([member("ann", [700, 300], limit: 500), member("bo", [400, 600])], 1000)
    == [500, 500]
}

test "a limit is met even if it leaves someone at the very edge of envy" {
  expect rents_for([member("ann", [700, 300], limit: 400), member("bo", [400, 600])], 1000)
    == [400, 600]
}

test "a limit that would cause envy is passed by as little as possible" {
  expect rents_for([member("ann", [700, 300], limit: 100), member("bo", [400, 600])], 1000)
    == [400, 600]
}

test "limits that add up to less than the rent are passed by the same amount" {
  members = [member("ann", [700, 300], limit: 500), member("bo", [400, 600], limit: 400)]
  expect rents_for(members, 1000) == [550, 450]
}

test "half a cent is rounded in favor of a limit" {
  // The rooms are alike, so exact rents would be 500.5 each.
  members = [member("ann", [900, 900], limit: 500), member("bo", [600, 600])]
  best = assignment.most_valuable(members)
  rents = fairest_rents(best, 1001)
  for room, tenant in best.tenants {
    expect rents[room] == if tenant.name == "ann" { 500 } else { 501 }
  }
}
