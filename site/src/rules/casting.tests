test "the first House has forty different people, and three owe a favor each" (seed: u16) {
  var rng = random.new(seed)
  members = first_house(edit rng).members
  expect Set.of(members.map(member => member.name)).size == 40
  expect members.map(member => Int(member.favors)).filter(favors => favors > 0) == [1, 1, 1]
  for member in members {
    expect Set.of([member.loves, member.likes, member.dislikes]).size == 3
  }
}

test "no bill comes up twice in eight sessions, and its sponsors are for it" {
  seed = each(1..10)
  var rng = random.new(seed)
  house = first_house(edit rng)
  proposals = [1, 2, 3, 4, 5, 6, 7, 8].flat_map(session => order_paper(seed, session, house))
  expect Set.of(proposals.map(proposal => proposal.bill)).size == 32
  for proposal in proposals {
    expect Set.of(proposal.sponsors).size == proposal.bill.kind.sponsors
    for seat in proposal.sponsors {
      expect opinion(house.members[seat], motion_for(proposal.bill), Offer {}) > 0
    }
  }
}

test "every bill raises money, and hurts an interest other than the one it helps" {
  for bill in Bill.all { expect bill.revenue > 0 and bill.helps != bill.hurts }
}

test "there are names enough to replace the whole House at one election" {
  expect Set.of(first_names.words().list()).size >= 2 * seat_count
  expect Set.of(surnames.words().list()).size >= 2 * seat_count

  var rng = random.new(1), everyone = List<Member>()
  for _ in 0..2 * seat_count {
    member = invent_member(edit rng, :farms, everyone)
    everyone.push(member)
  }

  expect Set.of(everyone.flat_map(member => member.name.words().list())).size == 4 * seat_count
}
