// Where each member sits in the diagram. The origin is the middle of the floor, and y runs down.
import math { pi }
import ./rules/house { Members, Seat, all_seats }
import ./rules/members { Interest }

pub data Bench { radius: F64, seats: Size }

pub const benches = [
  Bench { radius: 222.0, seats: 10 },
  Bench { radius: 302.0, seats: 13 },
  Bench { radius: 382.0, seats: 17 },
]

// The turn runs from 0 at the left of the chamber to 1 at the right.
pub data Spot { turn: F64, radius: F64 }

pub fn Spot.x(self) -> F64 { (-@radius * (pi * @turn).cos()).round() }

pub fn Spot.y(self) -> F64 { (-@radius * (pi * @turn).sin()).round() }

pub data Place { key seat: Seat, spot: Spot }

// Each party sits together, in a wedge. The places are in order from left to right.
pub fn places(members: Members) -> List<Place> {
  var spots = benches.flat_map(bench => {
    List.filled_by(bench.seats, at => Spot {
      turn: F64(at) / F64(bench.seats - 1),
      radius: bench.radius,
    })
  })

  spots.sort_with((one, other) => one.turn < other.turn)
  seats = all_seats().sorted_by(seat => Int(members[seat].loves))
  List.filled_by(seats.size, at => Place { seat: seats[at], spot: spots[at] })
}

// The part of the chamber's rim that a party takes up.
pub data Wedge { key party: Interest, size: Int, from: F64, to: F64 }

pub fn wedges(members: Members) -> List<Wedge> {
  total = F64(members.size)
  all = Interest.all.map(party => {
    before = members.count(member => Int(member.loves) < Int(party))
    size = members.count(member => member.loves == party)
    Wedge { party, size, from: F64(before) / total, to: F64(before + size) / total }
  })

  all.filter(wedge => wedge.size > 0)
}

pub fn arc(radius: F64, from: F64, to: F64) -> Text {
  (start, end) = (Spot { turn: from, radius }, Spot { turn: to, radius })
  "M{start.x()} {start.y()} A{radius} {radius} 0 0 1 {end.x()} {end.y()}"
}
