// Members whose opinions are easy to work out by hand.
import ./members { Member }

pub fn farmer() -> Member {
  Member {
    name: "Ada Furrow",
    looks: 0,
    loves: :farms,
    likes: :ships,
    dislikes: :mills,
    limit: 3,
    footing: :perilous,
    wish: :bandstand,
  }
}
