import ./samples { farmer }

test "a member weighs what a bill helps against what it hurts" {
  expect opinion(farmer(), Motion { helps: :farms, hurts: :mills, burden: 0 }, Offer {}) == 3
  expect opinion(farmer(), Motion { helps: :ships, hurts: :farms, burden: 0 }, Offer {}) == -1
  expect opinion(farmer(), Motion { helps: :books, hurts: :fairs, burden: 0 }, Offer {}) == 0
  expect opinion(farmer(), Motion { helps: :mills, hurts: :books, burden: 2 }, Offer {}) == -3
}

test "the mood reaches a member only through their party" {
  motion = Motion { helps: :books, hurts: :fairs, burden: 0 }
  moods = [
    Mood { cheered: :farms, sore: :ships },
    Mood { cheered: :ships, sore: :farms },
    Mood { cheered: :ships, sore: :mills },
  ]
  expect moods.map(mood => opinion(farmer(), Motion { ..motion, mood }, Offer {})) == [1, -1, 0]
}

test "a favor and a project add up" {
  motion = Motion { helps: :mills, hurts: :farms, burden: 0 }
  expect opinion(farmer(), motion, Offer { project: true }) == -1
  expect opinion(farmer(), motion, Offer { favor: true }) == 0
  expect opinion(farmer(), motion, Offer { favor: true, project: true }) == 2
}

test "a tie fails, and abstentions aren't votes cast" {
  expect count([3, 0, -1, 1, 0, 0]) == Tally { ayes: 2, abstentions: 3, noes: 1 }
  expect count([1, 0, 0, 0]).passes()
  expect not count([4, -1]).passes()
  expect not count([0, 0]).passes()
}
