// The forty members, and the account of every favor that they've given.
import json { Json }
import ./bills { Bill }
import ./members { Footing, Member, Project, is_same_person, max_favors, safer }
import ./voting { Motion, Offer, opinion }

pub const seat_count = 40

pub type Seat = Int where 0 <= it < seat_count
pub type Members = List<Member> where it.size == seat_count

// The offer that's made to each seat, for one bill.
pub type Deal = List<Offer> where it.size == seat_count

pub fn all_seats() -> List<Seat> { List.filled_by(seat_count, seat => Seat(seat)) }

pub fn no_deal() -> Deal {
  claim every offer in result {
    not offer.favor and not offer.project and offer.pledge is none
  }

  List.filled(seat_count, Offer {})
}

pub type House {
  pub readonly members: Members,
  pub readonly earned: Int,
  pub readonly redeemed: Int = 0,
  pub readonly lapsed: Int = 0,
}
  // Every favor ever earned is still owed, was redeemed, or left with its giver. None is in two
  // places.
  claim @earned == @members.sum(member => Int(member.favors)) + @redeemed + @lapsed
  // Only losing a seat changes who sits in it, or makes a favor lapse.
  claim every method except [unseat] {
    @lapsed == old @lapsed
      and every seat, before in old @members { is_same_person(before, @members[seat]) }
  }
  claim every method except [redeem] { @redeemed == old @redeemed }

pub House is Json

pub fn House.new(take members: Members) -> House {
  earned = members.sum(member => Int(member.favors))
  House { members, earned }
}

pub fn House.owed(self) -> Int {
  claim result == @earned - @redeemed - @lapsed

  @members.sum(member => Int(member.favors))
}

pub fn House.opinions(self, motion: Motion, deal: Deal) -> List<Int> {
  claim result.size == seat_count
  claim every seat in 0..seat_count { result[seat] == opinion(@members[seat], motion, deal[seat]) }

  List.filled_by(seat_count, seat => opinion(@members[seat], motion, deal[seat]))
}

// A favor has to be owed, and a project has to be wanted.
pub fn can_accept(member: Member, offer: Offer) -> Bool {
  claim if offer.favor and member.favors == 0 {
    not result
  } else {
    result == not (offer.project and member.wish is none)
  }

  (member.favors > 0 or not offer.favor) and (member.wish is not none or not offer.project)
}

pub fn House.can_honor(self, deal: Deal) -> Bool {
  claim result == not any seat, member in @members {
    (deal[seat].favor and member.favors == 0) or (deal[seat].project and member.wish is none)
  }

  every seat in 0..seat_count { can_accept(@members[seat], deal[seat]) }
}

// Whether this member would take a pledge of the bill, beside those on offer to the others.
pub fn House.can_pledge(self, deal: Deal, seat: Seat, bill: Bill) -> Bool {
  bill.helps == @members[seat].loves
    and every other in 0..seat_count { other == seat or deal[other].pledge != bill }
}

pub fn House.can_give_pledges(self, deal: Deal) -> Bool {
  every seat in 0..seat_count {
    if deal[seat].pledge is some(bill) { @can_pledge(deal, seat, bill) } else { true }
  }
}

// What the deal's projects will cost if the bill passes.
pub fn House.cost_of(self, deal: Deal) -> Int {
  claim result == range_list(0, seat_count).sum(seat => {
    if deal[seat].project { Int(@members[seat].wish?.cost else 0) } else { 0 }
  })

  List.filled_by(seat_count, seat => price(@members[seat], deal[seat])).sum()
}

pub fn price(member: Member, offer: Offer) -> Int {
  claim result == Int(offer.project) * Int(member.wish?.cost else 0)

  if offer.project and member.wish is some(project) { project.cost } else { 0 }
}

// Uses up one favor from each member whom the deal calls on.
pub fn House.redeem(edit self, deal: Deal) {
  require @can_honor(deal)
  claim every seat, before in old @members {
    @members[seat] == Member { ..before, favors: before.favors - Int(deal[seat].favor) }
  }

  claim @redeemed == old @redeemed + deal.count(offer => offer.favor)
  claim @earned == old @earned

  for seat, offer in deal {
    if offer.favor {
      @members[seat].favors -= 1
      @redeemed += 1
    }
  }
}

// Puts a member one favor further in debt, unless they're as grateful as anyone can be.
pub fn House.oblige(edit self, seat: Seat) {
  if @members[seat].favors == max_favors { return }
  @members[seat].favors += 1
  @earned += 1
}

// The member's voters are pleased with the project, and so is the member.
fn House.build_project(edit self, seat: Seat) {
  @members[seat].wish = none
  @members[seat].footing = safer(@members[seat].footing)
  @oblige(seat)
}

// A bill has passed, so its projects are built and its sponsors are grateful.
pub fn House.reward(edit self, deal: Deal, sponsors: [Seat]) {
  claim every seat, before in old @members {
    thanks = Int(deal[seat].project) + Int(sponsors.has(seat))
    @members[seat].favors == min(before.favors + thanks, max_favors)
  }

  claim every seat, before in old @members {
    if deal[seat].project {
      @members[seat].wish is none and @members[seat].footing == safer(before.footing)
    } else {
      @members[seat].wish == before.wish and @members[seat].footing == before.footing
    }
  }

  for seat, offer in deal {
    if offer.project { @build_project(seat) }
    if sponsors.has(seat) { @oblige(seat) }
  }
}

pub fn House.unseat(edit self, seat: Seat, take newcomer: Member) {
  claim @members[seat].favors == 0
  claim @lapsed == old @lapsed + old @members[seat].favors

  @lapsed += @members[seat].favors
  @members[seat] = Member { ..newcomer, favors: 0 }
}

pub fn House.reelect(edit self, seat: Seat, footing: Footing, next_wish: Project) {
  @members[seat].footing = footing
  if @members[seat].wish is none { @members[seat].wish = next_wish }
}
