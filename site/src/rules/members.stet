// A member of the House. Everything that decides their vote is here, and is shown on their card.
import json { Json }

pub const max_favors = 3

pub type Favors = Int where 0 <= it <= max_favors

// The most that a favor can add to a member's opinion of a bill.
pub type Limit = Int where 1 <= it <= 4

// A member sits with the party of the interest that they love.
pub table Interest | label: Str | party: Str {
  farms            | "Farms"    | "Farmers"
  ships            | "Ships"    | "Mariners"
  mills            | "Mills"    | "Millers"
  books            | "Books"    | "Scholars"
  fairs            | "Fairs"    | "Revelers"
}

// The risk is the chance, in percent, of losing the next election.
pub table Footing | label: Str | risk: Int {
  safe            | "Safe"     | 10
  shaky           | "Shaky"    | 35
  perilous        | "Perilous" | 70
}

pub table Project | label: Str           | cost: u8 {
  duck_pond       | "a duck pond"        | 2
  bench           | "a second bench"     | 2
  signpost        | "an honest signpost" | 2
  weathervane     | "a weathervane"      | 2
  bandstand       | "a bandstand"        | 3
  footbridge      | "a footbridge"       | 3
  pump            | "a working pump"     | 3
  maze            | "a hedge maze"       | 3
  clock           | "a town clock"       | 4
  baths           | "public baths"       | 4
  museum          | "a spoon museum"     | 4
  statue          | "a modest statue"    | 4
}

pub data Member {
  name: Text,
  // This number only decides how the portrait is drawn.
  looks: u16,
  loves: Interest,
  likes: Interest,
  dislikes: Interest,
  limit: Limit,
  footing: Footing,
  // The local project that they want. Once it's built, they want nothing until they're re-elected.
  wish: Project?,
  // What they owe the Speaker. It's kept on the member, so that it can't outlast them.
  favors: Favors = 0,
  // The Speaker has broken a pledge to them.
  has_grudge: Bool = false,
  // Each newcomer to a seat takes the next number. A name could come round again, but this can't.
  tenure: Int = 0,
}

pub Member is Json

// Only a member's debt, grudge, footing and wish may change while they sit. That keeps their name,
// face, interests and limit, and any field that's added later.
pub spec fn is_same_person(one: Member, other: Member) -> Bool {
  other == Member {
    ..one,
    favors: other.favors,
    has_grudge: other.has_grudge,
    footing: other.footing,
    wish: other.wish,
  }
}

pub fn Member.regard_for(self, interest: Interest) -> Int {
  if interest == @loves { return 2 }
  if interest == @likes { return 1 }
  if interest == @dislikes { return -1 }
  0
}

pub table safer(footing: Footing) -> Footing {
  :perilous       => :shaky
  :shaky or :safe => :safe
}

claim every footing: Footing { footing == :safe or safer(footing).risk < footing.risk }
claim safer(:safe) == :safe and safer(:perilous) == :shaky
