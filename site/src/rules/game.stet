// A Speaker's whole career, and what's always true of it. Every move that the page makes is a
// method, and the methods are in the parts, by subject.
import json { Json }
import random
import ./bills { Bill, Work }
import ./casting {
  Proposal, bills_for, first_house, holding_repeats_nothing, is_dealt_after, order_paper,
  place_for_held,
}
import ./division { Business, Division }
import ./election {
  Defeat, fills_the_seats, goes_by_the_risks, names_the_losers, voids_the_losers_pledges,
  writes_off_the_losers,
}
import ./house { Deal, House, Seat, all_seats, no_deal, opens_the_offers, seat_count }
import ./members { is_same_person, safer }
import ./pledges { Pledge, Standing, Verdict, keeps_the_record }
import ./voting { Mood, Motion, Offer, swing }

part game/agenda
part game/offers
part game/pledging
part game/warnings
part game/vote
part game/vote_claims
part game/holding
part game/calendar

pub const session_count = 8
pub const votes_per_session = 3
pub const max_projects = 3
pub const max_seed = 9999

pub type Seed = Int where 1 <= it <= max_seed
pub type Session = Int where 1 <= it <= session_count
pub type VotesLeft = Int where 0 <= it <= votes_per_session

// The Speaker retires once the great work passes, and is stuck for life if it never does.
pub type Stage = debate | result(Division) | election(List<Defeat>) | retired | stuck

// The House sits through a debate and its result. Only then does the page show a member's card.
pub fn Stage.is_sitting(self) -> Bool {
  match self {
    :debate | :result(_) => true
    :election(_) | :retired | :stuck => false
  }
}

pub type Game {
  pub readonly seed: Seed,
  pub readonly work: Work,
  pub readonly house: House,
  // The bills that are still to be heard, in order. The first has the floor, unless the great work
  // does.
  pub readonly paper: List<Proposal>,
  pub readonly deal: Deal,
  pub readonly is_work_on_floor: Bool = false,
  // The offers on the first bill, while the great work has the floor in its place.
  pub readonly set_aside: Deal = no_deal(),
  pub readonly treasury: Int = 0,
  pub readonly session: Session = 1,
  pub readonly votes_left: VotesLeft = votes_per_session,
  pub readonly mood: Mood? = none,
  pub readonly acts: List<Bill> = [],
  pub readonly stage: Stage = :debate,
  // The bill that's been held over, from a session's last result until the next session opens.
  pub readonly held: Bill? = none,
}
  // The Speaker never promises a favor that isn't owed, or a crown that isn't there.
  claim @house.can_honor(@deal)
  claim 0 <= @house.cost_of(@deal) <= @treasury
  claim @deal.count(offer => offer.project) <= max_projects
  // Offers that are set aside can still be kept when they come back, and never outlast a vote.
  claim @house.can_honor(@set_aside)
  claim 0 <= @house.cost_of(@set_aside) <= @treasury
  claim @set_aside.count(offer => offer.project) <= max_projects
  claim (@is_work_on_floor and @stage is :debate) or @set_aside == no_deal()
  claim @paper.size > @votes_left
  // A pledge is offered only on a bill, to a member who'd take it, and it names a later bill.
  claim @house.can_give_pledges(@deal) and @house.can_give_pledges(@set_aside)
  claim every offer in @deal {
    if offer.pledge is some(bill) {
      not @is_work_on_floor
        and bill != @paper[0].bill
        and is_to_come(bill, @paper, @votes_left - 1, @seed, @session)
    }
  }
  claim every offer in @set_aside {
    if offer.pledge is some(bill) {
      bill != @paper[0].bill and is_to_come(bill, @paper, @votes_left - 1, @seed, @session)
    }
  }
  // An open pledge names a bill that's still to be heard, this session or next.
  // allow(slow-guard): The order paper has four bills at most.
  claim every pledge in @house.pledges {
    if pledge.standing == :open {
      is_to_come(pledge.bill, @paper, @votes_left, @seed, @session)
    }
  }
  // Only a leftover is held over, and never in place of a bill with an open pledge.
  claim if @held is some(bill) {
    @votes_left == 0 and @session < session_count and @paper.any(it => it.bill == bill)
  }
  claim every pledge in @house.pledges {
    if pledge.standing == :open and @held is not none {
      bills_after(@seed, @session, held: @held).has(pledge.bill)
    }
  }
  claim if @stage is :debate { @votes_left > 0 } else { @deal == no_deal() }
  // These hold for any move that's added later, too. Only a vote moves a crown, and getting ready
  // for one costs nothing.
  claim every method { @seed == old @seed and @work == old @work }
  claim every method { keeps_the_record(old @house.pledges, @house.pledges) }
  claim every method except [call_vote] { @treasury == old @treasury and @acts == old @acts }
  claim every pub method except [hold_over, proceed] { @held == old @held }
  // No move brings back a bill that's been heard, dropped or displaced, or puts one in two places.
  claim every method {
    every bill: Bill {
      if @is_ahead(bill) { old @is_ahead(bill) }
    }
  }
  claim every method {
    if old @has_no_repeats() { @has_no_repeats() }
  }
  claim every pub method except [call_vote, proceed] {
    @house == old @house
      and @mood == old @mood
      and @stage == old @stage
      and @session == old @session
      and @votes_left == old @votes_left
  }

pub Game is Json

pub fn Game.new(seed: Seed, work: Work) -> Game {
  claim result.seed == seed and result.work == work and result.treasury == 0
  claim result.session == 1 and result.votes_left == 3 and result.paper.size == 4
  claim result.stage is :debate and result.mood is none and result.deal == no_deal()
  claim result.house.redeemed == 0 and result.house.lapsed == 0
  claim result.house.cancelled == 0 and result.house.pledges.is_empty()
  claim result.held is none and result.has_no_repeats()

  var rng = random.stream(seed, 0)
  house = first_house(edit rng)
  paper = order_paper(seed, 1, house)
  Game { seed, work, house, paper, deal: no_deal() }
}

// Whether the bill is on the order paper, or in a later session's deal. No other can be voted on.
spec fn Game.is_ahead(self, bill: Bill) -> Bool {
  @paper.any(it => it.bill == bill) or is_dealt_after(@seed, @session, bill)
}

// The bills on the order paper are all different, and none of them is in a later session's deal.
spec fn Game.has_no_repeats(self) -> Bool {
  @paper.all_distinct(it => it.bill)
    and every proposal in @paper { not is_dealt_after(@seed, @session, proposal.bill) }
}

// Whether the bill can still be heard, at one of this many votes today or else next session.
spec fn is_to_come(
  bill: Bill,
  paper: [Proposal],
  votes: Int,
  seed: Seed,
  session: Session,
) -> Bool {
  (votes > 0 and paper.any(it => it.bill == bill)) or bills_after(seed, session).has(bill)
}
