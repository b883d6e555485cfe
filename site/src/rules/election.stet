// The voters have their say. They don't care what their member owes the Speaker.
import json { Json }
import random { Rng }
import ./bills { Bill }
import ./casting { invent_member, pick, pick_footing }
import ./house { House, Seat, seat_count }
import ./members { Interest, Member, Project, is_same_person }
import ./pledges { Pledge }

pub data Defeat { key seat: Seat, loser: Member }

pub Defeat is Json

// The bill whose pledge became void with this defeat. The House is the one after the election.
pub fn Defeat.voided(self, house: House) -> Bill? {
  house.pledges.first_where(
    it => it.standing == :void and it.seat == @seat and it.tenure == @loser.tenure
  )?.bill
}

// Each defeat names the member who sat there, just as they were, and no seat is listed twice.
pub spec fn names_the_losers(before: House, defeats: [Defeat]) -> Bool {
  (every defeat in defeats { defeat.loser == before.members[defeat.seat] })
    and every later in 0..defeats.size {
      every earlier in 0..later { defeats[earlier].seat < defeats[later].seat }
    }
}

// A lost seat goes to a stranger to the old House, who owes nothing and bears no grudge. Every
// other seat has the same person, with the same debt and grudge.
pub spec fn fills_the_seats(before: House, after: House, defeats: [Defeat]) -> Bool {
  every seat in 0..seat_count {
    (was, now) = (before.members[seat], after.members[seat])
    if defeats.any(defeat => defeat.seat == seat) {
      now.favors == 0
        and not now.has_grudge
        and now.tenure > was.tenure
        and every known in before.members { now.name != known.name }
    } else {
      now.favors == was.favors and now.has_grudge == was.has_grudge and is_same_person(was, now)
    }
  }
}

// What the losers owed is counted as lost, and no favor is earned, redeemed or cancelled.
pub spec fn writes_off_the_losers(before: House, after: House, defeats: [Defeat]) -> Bool {
  after.lapsed == before.lapsed + defeats.sum(defeat => Int(defeat.loser.favors))
    and after.earned == before.earned
    and after.redeemed == before.redeemed
    and after.cancelled == before.cancelled
}

// The losers' open pledges become void, and no other pledge changes.
pub spec fn voids_the_losers_pledges(before: House, after: House, defeats: [Defeat]) -> Bool {
  after.pledges.size == before.pledges.size and every at, was in before.pledges {
    is_void = was.standing == :open and defeats.any(defeat => defeat.seat == was.seat)
    after.pledges[at] == (if is_void { Pledge { ..was, standing: :void } } else { was })
  }
}

// A number from 0 to 99 for each seat. It's drawn without a look at who sits there.
fn draw_luck(edit rng: Rng) -> List<Int> { List.filled_by(seat_count, _ => rng.below(100)) }

spec fn luck_from(rng: Rng) -> List<Int> {
  var drawn = copy rng
  draw_luck(edit drawn)
}

// Only the risk on a member's card and their seat's luck decide whether they lose.
pub spec fn goes_by_the_risks(before: House, rng: Rng, defeats: [Defeat]) -> Bool {
  every seat in 0..seat_count {
    defeats.any(defeat => defeat.seat == seat)
      == (luck_from(rng)[seat] < before.members[seat].footing.risk)
  }
}

pub fn hold(edit house: House, edit rng: Rng) -> List<Defeat> {
  claim goes_by_the_risks(old house, old rng, result)
  claim names_the_losers(old house, result)
  claim fills_the_seats(old house, house, result)
  claim writes_off_the_losers(old house, house, result)
  claim voids_the_losers_pledges(old house, house, result)

  // Everyone wants a project for the new term, and nobody gives up one that's still to be built.
  claim every seat, was in old house.members {
    house.members[seat].wish is not none
      and (was.wish is none
        or house.members[seat].wish == was.wish
        or result.any(defeat => defeat.seat == seat))
  }

  // Every seat's luck is drawn first, so that steadying one member can't cost another their seat.
  luck = draw_luck(edit rng)
  var defeats = List<Defeat>(), everyone: List<Member> = copy house.members
  for seat in 0..seat_count {
    invariant every defeat in defeats { defeat.seat < seat }
    invariant every later in seat..seat_count { house.members[later] == old house.members[later] }
    invariant every done in 0..seat {
      defeats.any(defeat => defeat.seat == done)
        == (luck[done] < old house.members[done].footing.risk)
    }

    if luck[seat] < house.members[seat].footing.risk {
      party = pick(edit rng, Interest.all)
      newcomer = invent_member(edit rng, party, everyone)
      everyone.push(newcomer)
      defeats.push(Defeat { seat, loser: house.members[seat] })
      house.unseat(seat, newcomer)
    } else {
      house.reelect(seat, pick_footing(edit rng), pick(edit rng, Project.all))
    }
  }

  defeats
}
