// The voters have their say. They don't care what their member owes the Speaker.
import json { Json }
import random { Rng }
import ./casting { invent_member, pick, pick_footing }
import ./house { House, Seat, seat_count }
import ./members { Interest, Member, Project }

pub data Defeat { key seat: Seat, loser: Member }

pub Defeat is Json

pub fn hold(edit house: House, edit rng: Rng) -> List<Defeat> {
  // Whoever is defeated takes their favors with them, and nobody else's debts change.
  claim every seat in 0..seat_count {
    if result.any(defeat => defeat.seat == seat) {
      house.members[seat].favors == 0
    } else {
      house.members[seat].favors == old house.members[seat].favors
        and house.members[seat].name == old house.members[seat].name
    }
  }

  // Every seat's luck is drawn first, so that steadying one member can't cost another their seat.
  luck = List.filled_by(seat_count, _ => rng.below(100))
  var defeats = List<Defeat>(), everyone: List<Member> = copy house.members
  for seat in 0..seat_count {
    if luck[seat] < house.members[seat].footing.risk {
      party = pick(edit rng, Interest.all)
      newcomer = invent_member(edit rng, party, everyone)
      everyone.push(newcomer)
      defeats.push(Defeat { seat, loser: house.members[seat] })
      house.unseat(seat, newcomer)
    } else {
      house.reelect(seat, pick_footing(edit rng), pick(edit rng, Project.all))
    }
  }

  defeats
}
