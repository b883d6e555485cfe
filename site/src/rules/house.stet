// The forty members, and the account of every favor that they've given and every pledge that
// they've been given.
import json { Json }
import ./bills { Bill }
import ./members { Footing, Member, Project, is_same_person, max_favors, safer }
import ./pledges { Pledge, Verdict, keeps_the_record }
import ./voting { Motion, Offer, opinion }

pub const seat_count = 40

pub type Seat = Int where 0 <= it < seat_count
pub type Members = List<Member> where it.size == seat_count

// The offer that's made to each seat, for one bill.
pub type Deal = List<Offer> where it.size == seat_count

pub fn all_seats() -> List<Seat> { List.filled_by(seat_count, seat => Seat(seat)) }

pub fn no_deal() -> Deal {
  claim every offer in result {
    not offer.favor and not offer.project and offer.pledge is none
  }

  List.filled(seat_count, Offer {})
}

pub type House {
  pub readonly members: Members,
  pub readonly earned: Int,
  pub readonly redeemed: Int = 0,
  pub readonly lapsed: Int = 0,
  pub readonly cancelled: Int = 0,
  // Every pledge that's been given, oldest first.
  pub readonly pledges: List<Pledge> = [],
}
  // Every favor ever earned is still owed, was redeemed, left with its giver or was cancelled. None
  // is in two places.
  claim @earned == @members.sum(member => Int(member.favors)) + @redeemed + @lapsed + @cancelled
  claim @cancelled == @pledges.sum(pledge => Int(pledge.cancelled))
  claim every pledge in @pledges { pledge.standing == :broken or pledge.cancelled == 0 }
  // A pledge was given to the member in its seat or to one before them, who still sits if it's
  // open.
  claim every pledge in @pledges {
    pledge.tenure <= @members[pledge.seat].tenure
      and (pledge.standing != :open
        or (pledge.is_holder_sitting(@members) and not @members[pledge.seat].has_grudge))
  }
  // No member holds two pledges, and no bill is pledged twice.
  // allow(slow-guard): A parliament has 32 bills, so it gives a few dozen pledges at most.
  claim every at, one in @pledges {
    every other_at, other in @pledges {
      if at != other_at and one.standing == :open and other.standing == :open {
        one.seat != other.seat and one.bill != other.bill
      }
    }
  }
  // A member bears a grudge exactly when a pledge to them has been broken.
  claim every seat, member in @members {
    member.has_grudge == any pledge in @pledges {
      pledge.seat == seat and pledge.tenure == member.tenure and pledge.standing == :broken
    }
  }
  claim every method { keeps_the_record(old @pledges, @pledges) }
  claim every method except [settle_pledges, break_pledge] { @cancelled == old @cancelled }
  // Only losing a seat changes who sits in it, or makes a favor lapse.
  claim every method except [unseat] {
    @lapsed == old @lapsed
      and every seat, before in old @members { is_same_person(before, @members[seat]) }
  }
  claim every method except [redeem] { @redeemed == old @redeemed }

pub House is Json

pub fn House.new(take members: Members) -> House {
  require members.all(member => not member.has_grudge)

  earned = members.sum(member => Int(member.favors))
  House { members, earned }
}

pub fn House.owed(self) -> Int {
  claim result == @earned - @redeemed - @lapsed - @cancelled

  @members.sum(member => Int(member.favors))
}

pub fn House.favors_at_risk(self) -> Int {
  @members.sum(member => if member.footing == :safe { 0 } else { Int(member.favors) })
}

// A sponsor who already owes all that anyone can adds nothing.
pub fn House.favors_from(self, sponsors: [Seat]) -> Int {
  sponsors.count(seat => @members[seat].favors < max_favors)
}

pub fn House.opinions(self, motion: Motion, deal: Deal) -> List<Int> {
  claim result.size == seat_count
  claim every seat in 0..seat_count { result[seat] == opinion(@members[seat], motion, deal[seat]) }

  List.filled_by(seat_count, seat => opinion(@members[seat], motion, deal[seat]))
}

// A favor has to be owed, and a project has to be wanted.
pub fn can_accept(member: Member, offer: Offer) -> Bool {
  claim if offer.favor and member.favors == 0 {
    not result
  } else {
    result == not (offer.project and member.wish is none)
  }

  (member.favors > 0 or not offer.favor) and (member.wish is not none or not offer.project)
}

pub fn House.can_honor(self, deal: Deal) -> Bool {
  claim result == not any seat, member in @members {
    (deal[seat].favor and member.favors == 0) or (deal[seat].project and member.wish is none)
  }

  every seat in 0..seat_count { can_accept(@members[seat], deal[seat]) }
}

fn House.open_pledge(self, is_wanted: fn(Pledge) -> Bool) -> Pledge? {
  @pledges.first_where(it => it.standing == :open and is_wanted(it))
}

// The bill that's been pledged to this member, while the pledge is open.
pub fn House.pledge_to(self, seat: Seat) -> Bill? {
  claim every bill: Bill {
    (result == bill)
      == any it in @pledges { it.standing == :open and it.seat == seat and it.bill == bill }
  }

  @open_pledge(it => it.seat == seat)?.bill
}

// The member to whom this bill has been pledged, while the pledge is open.
pub fn House.holder_of(self, bill: Bill) -> Seat? {
  claim every seat: Seat { (result == seat) == (@pledge_to(seat) == bill) }

  @open_pledge(it => it.bill == bill)?.seat
}

// The pledges that were open in an earlier House, and have been settled since.
pub fn House.settled_since(self, before: House) -> List<Pledge> {
  var settled = List<Pledge>()
  for at, now in @pledges {
    if now.standing != :open and before.pledges.get(at)?.standing == :open { settled.push(now) }
  }

  settled
}

// Whether this member would take a pledge of the bill, beside those on offer to the others.
pub fn House.can_pledge(self, deal: Deal, seat: Seat, bill: Bill) -> Bool {
  bill.helps == @members[seat].loves
    and not @members[seat].has_grudge
    and @open_pledge(it => it.seat == seat or it.bill == bill) is none
    and every other in 0..seat_count { other == seat or deal[other].pledge != bill }
}

pub fn House.can_give_pledges(self, deal: Deal) -> Bool {
  every seat in 0..seat_count {
    if deal[seat].pledge is some(bill) { @can_pledge(deal, seat, bill) } else { true }
  }
}

// What the deal's projects will cost if the bill passes.
pub fn House.cost_of(self, deal: Deal) -> Int {
  claim result == range_list(0, seat_count).sum(seat => {
    if deal[seat].project { Int(@members[seat].wish?.cost else 0) } else { 0 }
  })

  List.filled_by(seat_count, seat => price(@members[seat], deal[seat])).sum()
}

pub fn price(member: Member, offer: Offer) -> Int {
  claim result == Int(offer.project) * Int(member.wish?.cost else 0)

  if offer.project and member.wish is some(project) { project.cost } else { 0 }
}

// Uses up one favor from each member whom the deal calls on.
pub fn House.redeem(edit self, deal: Deal) {
  require @can_honor(deal)
  claim every seat, before in old @members {
    @members[seat] == Member { ..before, favors: before.favors - Int(deal[seat].favor) }
  }

  claim @redeemed == old @redeemed + deal.count(offer => offer.favor)
  claim @earned == old @earned

  for seat, offer in deal {
    if offer.favor {
      @members[seat].favors -= 1
      @redeemed += 1
    }
  }
}

// Puts a member one favor further in debt, unless they're as grateful as anyone can be.
pub fn House.oblige(edit self, seat: Seat) {
  if @members[seat].favors == max_favors { return }
  @members[seat].favors += 1
  @earned += 1
}

// The member's voters are pleased with the project, and so is the member.
fn House.build_project(edit self, seat: Seat) {
  @members[seat].wish = none
  @members[seat].footing = safer(@members[seat].footing)
  @oblige(seat)
}

// A bill has passed, so its projects are built and its sponsors are grateful.
pub fn House.reward(edit self, deal: Deal, sponsors: [Seat]) {
  claim every seat, before in old @members {
    thanks = Int(deal[seat].project) + Int(sponsors.has(seat))
    @members[seat].favors == min(before.favors + thanks, max_favors)
  }

  claim every seat, before in old @members {
    if deal[seat].project {
      @members[seat].wish is none and @members[seat].footing == safer(before.footing)
    } else {
      @members[seat].wish == before.wish and @members[seat].footing == before.footing
    }
  }

  for seat, offer in deal {
    if offer.project { @build_project(seat) }
    if sponsors.has(seat) { @oblige(seat) }
  }
}

// The record has gained just the pledges that were on offer, and each is open.
pub spec fn opens_the_offers(before: House, after: House, deal: Deal) -> Bool {
  (every at in before.pledges.size..after.pledges.size {
    given = after.pledges[at]
    given.standing == :open and deal[given.seat].pledge == given.bill
  })
    and every seat, offer in deal {
      offer.pledge is none
        or any at in before.pledges.size..after.pledges.size { after.pledges[at].seat == seat }
    }
}

// The vote has been held, so the pledges that were on offer are open.
pub fn House.give_pledges(edit self, deal: Deal) {
  proved require @can_give_pledges(deal)
  claim opens_the_offers(old self, self, deal)
  claim every at, was in old @pledges { @pledges[at] == was }
  claim @members == old @members and @earned == old @earned

  for seat, offer in deal {
    invariant @pledges.size >= old @pledges.size
    invariant every at, was in old @pledges { @pledges[at] == was }
    invariant every at in (old @pledges.size)..@pledges.size {
      given = @pledges[at]
      given.seat < seat and given.standing == :open and deal[given.seat].pledge == given.bill
    }

    invariant every done in 0..seat {
      deal[done].pledge is none
        or any at in (old @pledges.size)..@pledges.size { @pledges[at].seat == done }
    }

    if offer.pledge is some(bill) {
      @pledges.push(Pledge { seat, tenure: @members[seat].tenure, bill })
    }
  }
}

pub fn House.settle_pledges(edit self, verdict: Verdict) {
  claim @pledges.size == old @pledges.size and @earned == old @earned
  claim every at, was in old @pledges {
    cancelled = if was.is_broken_by(verdict) {
      old @members[was.seat].favors
    } else {
      was.cancelled
    }

    @pledges[at] == Pledge { ..was, standing: was.standing_after(verdict), cancelled }
  }

  claim every seat, was in old @members {
    if any it in old @pledges { it.seat == seat and it.is_broken_by(verdict) } {
      @members[seat] == Member { ..was, favors: 0, has_grudge: true }
    } else {
      @members[seat] == was
    }
  }

  for at in 0..@pledges.size {
    invariant every later in at..@pledges.size { @pledges[later] == old @pledges[later] }
    invariant every done in 0..at {
      was = old @pledges[done]
      cancelled = if was.is_broken_by(verdict) {
        old @members[was.seat].favors
      } else {
        was.cancelled
      }

      @pledges[done] == Pledge { ..was, standing: was.standing_after(verdict), cancelled }
    }

    invariant every seat, was in old @members {
      if any done in 0..at {
        old @pledges[done].seat == seat and (old @pledges[done]).is_broken_by(verdict)
      } {
        @members[seat] == Member { ..was, favors: 0, has_grudge: true }
      } else {
        @members[seat] == was
      }
    }

    if @pledges[at].is_broken_by(verdict) {
      @break_pledge(at)
    } else {
      @pledges[at].standing = @pledges[at].standing_after(verdict)
    }
  }
}

fn House.break_pledge(edit self, at: Int) {
  proved require 0 <= at < @pledges.size and @pledges[at].standing == :open

  seat = @pledges[at].seat
  @pledges[at].standing = :broken
  @pledges[at].cancelled = @members[seat].favors
  @cancelled += @members[seat].favors
  @members[seat].favors = 0
  @members[seat].has_grudge = true
}

pub fn House.unseat(edit self, seat: Seat, take newcomer: Member) {
  claim @members[seat].favors == 0 and not @members[seat].has_grudge
  claim @lapsed == old @lapsed + old @members[seat].favors

  @lapsed += @members[seat].favors
  @members[seat] = Member {
    ..newcomer,
    favors: 0,
    has_grudge: false,
    tenure: @members[seat].tenure + 1,
  }

  @pledges = @pledges.map(pledge => {
    if pledge.seat == seat and pledge.standing == :open {
      Pledge { ..pledge, standing: :void }
    } else {
      pledge
    }
  })
}

pub fn House.reelect(edit self, seat: Seat, footing: Footing, next_wish: Project) {
  @members[seat].footing = footing
  if @members[seat].wish is none { @members[seat].wish = next_wish }
}
