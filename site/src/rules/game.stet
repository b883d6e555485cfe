// A Speaker's whole career. Every move that the page makes is a method here.
import json { Json }
import random
import ./bills { Bill, Work }
import ./casting {
  Proposal, bills_for, first_house, holding_repeats_nothing, is_dealt_after, order_paper,
  place_for_held,
}
import ./division { Business, Division }
import ./election {
  Defeat, fills_the_seats, goes_by_the_risks, names_the_losers, voids_the_losers_pledges,
  writes_off_the_losers,
}
import ./house { Deal, House, Seat, no_deal, opens_the_offers, seat_count }
import ./members { is_same_person, safer }
import ./pledges { Pledge, Standing, Verdict, keeps_the_record }
import ./voting { Mood, Motion, Offer }

pub const session_count = 8
pub const votes_per_session = 3
pub const max_projects = 3
pub const max_seed = 9999

pub type Seed = Int where 1 <= it <= max_seed
pub type Session = Int where 1 <= it <= session_count
pub type VotesLeft = Int where 0 <= it <= votes_per_session

// The Speaker retires once the great work passes, and is stuck for life if it never does.
pub type Stage = debate | result(Division) | election(List<Defeat>) | retired | stuck

pub type Refusal =
  | not_in_debate
  | no_favor_owed
  | no_project_wanted
  | too_many_projects
  | too_dear
  | bad_pledge

// A session that has more bills pledged than it has votes to hear them.
pub data Overbooking { key session: Int, pledged: Int, votes: Int }

pub type Game {
  pub readonly seed: Seed,
  pub readonly work: Work,
  pub readonly house: House,
  // The bills that are still to be heard, in order. The first has the floor, unless the great work
  // does.
  pub readonly paper: List<Proposal>,
  pub readonly deal: Deal,
  pub readonly is_work_on_floor: Bool = false,
  // The offers on the first bill, while the great work has the floor in its place.
  pub readonly set_aside: Deal = no_deal(),
  pub readonly treasury: Int = 0,
  pub readonly session: Session = 1,
  pub readonly votes_left: VotesLeft = votes_per_session,
  pub readonly mood: Mood? = none,
  pub readonly acts: List<Bill> = [],
  pub readonly stage: Stage = :debate,
  // The bill that's been held over, from a session's last result until the next session opens.
  pub readonly held: Bill? = none,
}
  // The Speaker never promises a favor that isn't owed, or a crown that isn't there.
  claim @house.can_honor(@deal)
  claim 0 <= @house.cost_of(@deal) <= @treasury
  claim @deal.count(offer => offer.project) <= max_projects
  // Offers that are set aside can still be kept when they come back, and never outlast a vote.
  claim @house.can_honor(@set_aside)
  claim 0 <= @house.cost_of(@set_aside) <= @treasury
  claim @set_aside.count(offer => offer.project) <= max_projects
  claim (@is_work_on_floor and @stage is :debate) or @set_aside == no_deal()
  claim @paper.size > @votes_left
  // A pledge is offered only on a bill, to a member who'd take it, and it names a later bill.
  claim @house.can_give_pledges(@deal) and @house.can_give_pledges(@set_aside)
  claim every offer in @deal {
    if offer.pledge is some(bill) {
      not @is_work_on_floor
        and bill != @paper[0].bill
        and is_to_come(bill, @paper, @votes_left - 1, @seed, @session)
    }
  }
  claim every offer in @set_aside {
    if offer.pledge is some(bill) {
      bill != @paper[0].bill and is_to_come(bill, @paper, @votes_left - 1, @seed, @session)
    }
  }
  // An open pledge names a bill that's still to be heard, this session or next.
  // allow(slow-guard): The order paper has four bills at most.
  claim every pledge in @house.pledges {
    if pledge.standing == :open {
      is_to_come(pledge.bill, @paper, @votes_left, @seed, @session)
    }
  }
  // Only a leftover is held over, and never in place of a bill with an open pledge.
  claim if @held is some(bill) {
    @votes_left == 0 and @session < session_count and @paper.any(it => it.bill == bill)
  }
  claim every pledge in @house.pledges {
    if pledge.standing == :open and @held is not none {
      bills_after(@seed, @session, held: @held).has(pledge.bill)
    }
  }
  claim if @stage is :debate { @votes_left > 0 } else { @deal == no_deal() }
  // These hold for any move that's added later, too. Only a vote moves a crown, and getting ready
  // for one costs nothing.
  claim every method { @seed == old @seed and @work == old @work }
  claim every method { keeps_the_record(old @house.pledges, @house.pledges) }
  claim every method except [call_vote] { @treasury == old @treasury and @acts == old @acts }
  claim every pub method except [hold_over, proceed] { @held == old @held }
  // No move brings back a bill that's been heard, dropped or displaced, or puts one in two places.
  claim every method {
    every bill: Bill {
      if @is_ahead(bill) { old @is_ahead(bill) }
    }
  }
  claim every method {
    if old @has_no_repeats() { @has_no_repeats() }
  }
  claim every pub method except [call_vote, proceed] {
    @house == old @house
      and @mood == old @mood
      and @stage == old @stage
      and @session == old @session
      and @votes_left == old @votes_left
  }

pub Game is Json

pub fn Game.new(seed: Seed, work: Work) -> Game {
  claim result.seed == seed and result.work == work and result.treasury == 0
  claim result.session == 1 and result.votes_left == 3 and result.paper.size == 4
  claim result.stage is :debate and result.mood is none and result.deal == no_deal()
  claim result.house.redeemed == 0 and result.house.lapsed == 0
  claim result.house.cancelled == 0 and result.house.pledges.is_empty()
  claim result.held is none and result.has_no_repeats()

  var rng = random.stream(seed, 0)
  house = first_house(edit rng)
  paper = order_paper(seed, 1, house)
  Game { seed, work, house, paper, deal: no_deal() }
}

// Whether the bill is on the order paper, or in a later session's deal. No other can be voted on.
spec fn Game.is_ahead(self, bill: Bill) -> Bool {
  @paper.any(it => it.bill == bill) or is_dealt_after(@seed, @session, bill)
}

// The bills on the order paper are all different, and none of them is in a later session's deal.
spec fn Game.has_no_repeats(self) -> Bool {
  @paper.all_distinct(it => it.bill)
    and every proposal in @paper { not is_dealt_after(@seed, @session, proposal.bill) }
}

// The bills that will be dealt in the session after this one.
fn bills_after(seed: Seed, session: Session, held: Bill? = none) -> List<Bill> {
  claim never panics

  if session == session_count { [] } else { bills_for(seed, session + 1, held: held) }
}

pub fn Game.next_bills(self) -> List<Bill> {
  claim result.size == (if @session == 8 { 0 } else { 4 })

  // A held bill takes the place of the one that it was said to displace, and no other changes.
  claim if @session < 8 {
    every at, dealt in bills_for(@seed, @session + 1) {
      result[at]
        == (if @held is some(bill) and dealt == @displaced_by(bill) { bill } else { dealt })
    }
  }

  bills_after(@seed, @session, held: @held)
}

// Whether the bill can still be heard, at one of this many votes today or else next session.
fn is_to_come(bill: Bill, paper: [Proposal], votes: Int, seed: Seed, session: Session) -> Bool {
  (votes > 0 and paper.any(it => it.bill == bill)) or bills_after(seed, session).has(bill)
}

pub fn Game.business(self) -> Business {
  claim if @is_work_on_floor { result == :work(@work) } else { result == :bill(@paper[0]) }

  if @is_work_on_floor { :work(@work) } else { :bill(@paper[0]) }
}

// How the House would divide if the vote were called now.
pub fn Game.forecast(self) -> Division {
  claim result.business == @business() and result.house == @house and result.deal == @deal

  // The mood counts on every vote. Everyone holds 2 against the great work, and 1 against a tax.
  claim if @is_work_on_floor {
    result.motion == Motion { helps: @work.helps, hurts: @work.hurts, burden: 2, mood: @mood }
  } else {
    bill = @paper[0].bill
    burden = if bill.kind == :tax { 1 } else { 0 }
    result.motion == Motion { helps: bill.helps, hurts: bill.hurts, burden, mood: @mood }
  }

  business = @business()
  Division { business, motion: business.motion(@mood), house: @house, deal: @deal }
}

// Whether the Speaker may pledge this bill to this member, in place of any that's on offer to them.
pub fn Game.can_pledge(self, seat: Seat, bill: Bill) -> Bool {
  spec is_today = @votes_left >= 2 and @paper.any(it => it.bill == bill)
  spec is_next = @session < 8 and bills_for(@seed, @session + 1).has(bill)
  claim result
    == (@stage is :debate
      and not @is_work_on_floor
      and bill.helps == @house.members[seat].loves
      and not @house.members[seat].has_grudge
      and not (any given in @house.pledges {
        given.standing == :open and (given.seat == seat or given.bill == bill)
      })
      and bill != @paper[0].bill
      and (is_today or is_next)
      and not any other, offer in @deal { other != seat and offer.pledge == bill })

  @stage is :debate
    and not @is_work_on_floor
    and @house.can_pledge(@deal, seat, bill)
    and bill != @paper[0].bill
    and is_to_come(bill, @paper, @votes_left - 1, @seed, @session)
}

// The bills that could be heard after this vote, with today's first.
pub fn Game.later_bills(self) -> List<Bill> {
  today = if @votes_left > 1 { @paper[1..].map(it => it.bill) } else { [] }
  today + @next_bills()
}

pub fn Game.pledgeable(self, seat: Seat) -> List<Bill> {
  claim every bill: Bill { result.has(bill) == @can_pledge(seat, bill) }

  @later_bills().filter(bill => @can_pledge(seat, bill))
}

pub fn Game.refusal(self, seat: Seat, offer: Offer) -> Refusal? {
  // Every offer that the Speaker can keep is accepted, and no other.
  spec asked = @house.members[seat]
  spec was = @deal[seat]
  spec added = Int(offer.project) - Int(was.project)
  claim (result is none)
    == (@stage is :debate
      and (asked.favors > 0 or not offer.favor)
      and (asked.wish is not none or not offer.project)
      and (if offer.pledge is some(bill) { @can_pledge(seat, bill) } else { true })
      and @deal.count(made => made.project) + added <= 3
      and @house.cost_of(@deal) + added * Int(asked.wish?.cost else 0) <= @treasury)

  // The Speaker can always take an offer back.
  claim if @stage is :debate and offer == Offer {} { result is none }

  member = @house.members[seat]
  var deal = copy @deal
  deal[seat] = offer

  // Only this member's project can change the cost.
  prove @house.cost_of(deal) == @house.cost_of(@deal) + added * Int(asked.wish?.cost else 0)

  if @stage is not :debate { return :not_in_debate }
  if offer.favor and member.favors == 0 { return :no_favor_owed }
  if offer.project and member.wish is none { return :no_project_wanted }
  if offer.pledge is some(bill) and not @can_pledge(seat, bill) { return :bad_pledge }
  if deal.count(made => made.project) > max_projects { return :too_many_projects }
  if @house.cost_of(deal) > @treasury { return :too_dear }
  none
}

// Replaces the offer to one member. Nothing is spent until the vote is called.
pub fn Game.make_offer(edit self, seat: Seat, offer: Offer) {
  claim never panics
  claim self == Game { ..old self, deal: @deal }
  claim every other in 0..seat_count { other == seat or @deal[other] == old @deal[other] }
  claim if old @refusal(seat, offer) is none { @deal[seat] == offer } else { self == old self }

  if @refusal(seat, offer) is none { @deal[seat] = offer }
}

spec fn Game.offers_on_first_bill(self) -> Deal {
  if @is_work_on_floor { @set_aside } else { @deal }
}

// A deal is made for one bill, so it's dropped if another comes to first place.
pub fn Game.move_bill(edit self, bill: Bill, place: Size) {
  claim never panics
  spec can_move =
    old (@stage is :debate and place < @paper.size and @paper.any(it => it.bill == bill))
  claim is_permutation(@paper, old @paper)
  claim if can_move { @paper[place].bill == bill } else { self == old self }

  // A bill that's put first has the floor. Other moves leave the great work where it is.
  claim if can_move { @is_work_on_floor == (old @is_work_on_floor and place != 0) }

  // The other bills keep their order.
  claim if can_move and old @paper.find_where(it => it.bill == bill) is some(was) {
    @paper.without(place) == old @paper.without(was)
  }

  claim if @paper[0].bill == old @paper[0].bill {
    @offers_on_first_bill() == old @offers_on_first_bill()
  } else {
    @offers_on_first_bill() == no_deal()
  }

  claim if @is_work_on_floor { @deal == old @deal }

  if @stage is not :debate or place >= @paper.size { return }
  from = @paper.find_where(proposal => proposal.bill == bill) else return
  first = @paper[0].bill
  moved = @paper.remove(from)
  @paper.insert(place, moved)
  if @paper[0].bill != first {
    if @is_work_on_floor { @set_aside = no_deal() } else { @deal = no_deal() }
  }

  if place == 0 { @move_work(false) }
}

// Gives the floor to the great work, or back to the order paper. It can be put there before it's
// paid for, to see how the House stands.
pub fn Game.move_work(edit self, is_on_floor: Bool) {
  claim never panics
  claim @paper == old @paper
  claim if @stage is :debate { @is_work_on_floor == is_on_floor }
  claim if @is_work_on_floor == old @is_work_on_floor { self == old self }

  // The bill keeps its offers, and the great work starts with none each time.
  claim @offers_on_first_bill() == old @offers_on_first_bill()
  claim if @is_work_on_floor and not old @is_work_on_floor { @deal == no_deal() }

  if @stage is not :debate or @is_work_on_floor == is_on_floor { return }
  @is_work_on_floor = is_on_floor
  if is_on_floor {
    @set_aside = replace(edit @deal, no_deal())
  } else {
    @deal = replace(edit @set_aside, no_deal())
  }
}

// The crowns that have to be found before the vote can be called.
pub fn Game.shortfall(self) -> Int {
  spec needed = if @is_work_on_floor { @work.cost + @house.cost_of(@deal) } else { 0 }
  claim if @treasury >= needed { result == 0 } else { @treasury + result == needed }

  if @is_work_on_floor { max(0, @work.cost + @house.cost_of(@deal) - @treasury) } else { 0 }
}

pub fn Game.percent_saved(self) -> Int { 100 * min(@treasury, Int(@work.cost)) / @work.cost }

// Which of the session's votes is being debated, or has just been taken.
pub fn Game.vote_number(self) -> Int { votes_per_session - @votes_left + Int(@stage is :debate) }

pub fn Game.can_vote(self) -> Bool {
  // An ordinary bill can always be put to the vote, so a penniless Speaker is never trapped.
  claim if @stage is :debate and not @is_work_on_floor { result }
  claim if @stage is :debate and @is_work_on_floor {
    result == (@treasury >= @work.cost + @house.cost_of(@deal))
  }

  claim if @stage is not :debate { not result }

  @stage is :debate and @shortfall() == 0
}

// What would become of today's bills if the vote were called now.
fn Game.verdict(self) -> Verdict {
  claim every pledge: Pledge { pledge.standing_after(result) == @stated_fate(pledge) }

  heard: Bill? = if @is_work_on_floor { none } else { @paper[0].bill }
  passed = if @forecast().passes() { heard } else { none }
  ended = @paper.map(it => it.bill).filter(bill => heard == bill or @votes_left == 1)
  Verdict { passed, lost: ended.filter(bill => passed != bill) }
}

// What the vote in hand makes of a pledge, as the standing orders explain it.
spec fn Game.stated_fate(self, pledge: Pledge) -> Standing {
  if pledge.standing != :open {
    pledge.standing
  } else if not @is_work_on_floor and @paper[0].bill == pledge.bill {
    if @forecast().passes() { :kept } else { :broken }
  } else if @votes_left == 1 and @paper.any(it => it.bill == pledge.bill) {
    :broken
  } else {
    :open
  }
}

spec fn Game.lets_down(self, seat: Int) -> Bool {
  any pledge in @house.pledges {
    pledge.seat == seat and pledge.standing == :open and @stated_fate(pledge) == :broken
  }
}

// What a member owes after the vote in hand, unless it breaks a pledge to them.
spec fn Game.stated_debt(self, seat: Int) -> Int {
  left = @house.members[seat].favors - Int(@deal[seat].favor)
  thanks = Int(@deal[seat].project) + Int(@business().sponsors().has(seat))
  if @forecast().passes() { min(left + thanks, 3) } else { left }
}

// The pledges that would be broken if the vote were called now.
pub fn Game.would_break(self) -> List<Pledge> {
  claim every pledge: Pledge {
    result.has(pledge)
      == (@can_vote()
        and @house.pledges.has(pledge)
        and pledge.standing == :open
        and @stated_fate(pledge) == :broken)
  }

  if not @can_vote() { return [] }
  verdict = @verdict()
  @house.pledges.filter(pledge => pledge.is_broken_by(verdict))
}

// Whether the bill has a pledge that's open or on offer. One that's set aside is neither.
fn Game.is_pledged(self, bill: Bill) -> Bool {
  claim result
    == ((any it in @house.pledges { it.standing == :open and it.bill == bill })
      or any offer in @deal { offer.pledge == bill })

  @house.holder_of(bill) is not none or @deal.any(offer => offer.pledge == bill)
}

// The sessions that the vote in hand would leave overbooked, with today's first. On a session's
// last vote, today's bills are left to `would_break`.
pub fn Game.would_overbook(self) -> List<Overbooking> {
  spec is_about_to_pass = @is_work_on_floor and @can_vote() and @forecast().passes()
  spec unheard = if @is_work_on_floor { @paper[..] } else { @paper[1..] }
  claim every it: Overbooking {
    is_today = it.session == @session
      and @vote_number() != 3
      and it.pledged == unheard.count(proposal => @is_pledged(proposal.bill))
      and it.votes == 3 - @vote_number()
    is_next = it.session == @session + 1
      and it.pledged == @next_bills().count(bill => @is_pledged(bill))
      and it.votes == 3
    result.has(it)
      == (@stage is :debate
        and not is_about_to_pass
        and (is_today or is_next)
        and it.pledged > it.votes)
  }

  if @stage is not :debate { return [] }
  if @is_work_on_floor and @can_vote() and @forecast().passes() { return [] }

  waiting = @paper[Int(not @is_work_on_floor)..]
  today = waiting.count(it => @is_pledged(it.bill))
  next = @next_bills().count(bill => @is_pledged(bill))

  var found = List<Overbooking>()
  if @votes_left > 1 and today > @votes_left - 1 {
    found.push(Overbooking { session: @session, pledged: today, votes: @votes_left - 1 })
  }

  if next > votes_per_session {
    found.push(Overbooking { session: @session + 1, pledged: next, votes: votes_per_session })
  }

  found
}

spec fn Game.has_open_pledge(self, bill: Bill) -> Bool {
  any it in @house.pledges { it.standing == :open and it.bill == bill }
}

pub fn Game.call_vote(edit self) {
  spec before = old self
  spec passed = before.forecast().passes()
  spec gain = before.business().revenue() - before.house.cost_of(before.deal)

  claim if not before.can_vote() { self == before }
  claim if before.can_vote() { @stage == :result(before.forecast()) and @deal == no_deal() }
  claim if before.can_vote() {
    @treasury == before.treasury + (if passed { gain } else { 0 })
  }

  // Each favor that was called is used up, and only a bill that passes earns new ones. A member
  // whose pledge is broken then cancels them all, and bears a grudge.
  claim if before.can_vote() {
    every seat in 0..seat_count {
      @house.members[seat].favors
        == (if before.lets_down(seat) { 0 } else { before.stated_debt(seat) })
    }
  }

  claim if before.can_vote() {
    every seat, was in before.house.members {
      @house.members[seat].has_grudge == (was.has_grudge or before.lets_down(seat))
    }
  }

  // Nobody takes up a grudge or cancels a favor without a warning that names them.
  claim every seat, was in before.house.members {
    now = @house.members[seat]
    before.would_break().any(pledge => pledge.seat == seat)
      or (now.has_grudge == was.has_grudge
        and now.favors >= was.favors - Int(before.deal[seat].favor))
  }

  // Unless it passes the great work, no vote leaves a session with more pledged bills than votes
  // without a warning that gave those numbers.
  claim if before.can_vote() and before.has_no_repeats() and not @is_work_passed() {
    today = @paper.count(it => @has_open_pledge(it.bill))
    today <= @votes_left
      or before.would_overbook()
        .any(it => (it.session, it.pledged, it.votes) == (@session, today, @votes_left))
  }

  claim if before.can_vote() and not @is_work_passed() {
    next = @next_bills().count(bill => @has_open_pledge(bill))
    next <= 3
      or before.would_overbook()
        .any(it => (it.session, it.pledged, it.votes) == (@session + 1, next, 3))
  }

  // The pledges that were open are settled, and each that's broken records what was cancelled.
  claim if before.can_vote() {
    every at, was in before.house.pledges {
      now = @house.pledges[at]
      is_breach = was.standing == :open and now.standing == :broken
      now.standing == before.stated_fate(was)
        and now.cancelled == (if is_breach { before.stated_debt(was.seat) } else { was.cancelled })
    }
  }

  // Those that were on offer become open, whether the vote passes or falls, and no others do.
  claim if before.can_vote() { opens_the_offers(before.house, @house, before.deal) }

  // Each favor that was called is counted as redeemed, and none as lost.
  claim if before.can_vote() {
    @house.redeemed == before.house.redeemed + before.deal.count(offer => offer.favor)
  }

  claim @house.lapsed == before.house.lapsed

  // Nobody's interests or limit change. A project that's built meets a wish and steadies a seat.
  claim every seat, was in before.house.members {
    now = @house.members[seat]
    is_built = before.can_vote() and passed and before.deal[seat].project
    is_same_person(was, now)
      and now.wish == (if is_built { none } else { was.wish })
      and now.footing == (if is_built { safer(was.footing) } else { was.footing })
  }

  // Only what passes sets the mood.
  claim if before.can_vote() {
    motion = before.forecast().motion
    if passed { @mood == Mood { cheered: motion.helps, sore: motion.hurts } } else { @mood is none }
  }

  // The vote is one of the session's three. A bill is heard once, and is law only if it passed.
  claim if before.can_vote() {
    @votes_left == before.votes_left - 1 and @session == before.session and not @is_work_on_floor
  }

  claim if before.can_vote() and before.is_work_on_floor {
    @paper == before.paper and @acts == before.acts
  }

  claim if before.can_vote() and not before.is_work_on_floor {
    @paper == before.paper[1..]
      and (if passed {
        @acts == before.acts + [before.paper[0].bill]
      } else {
        @acts == before.acts
      })
  }

  // It can't come back, even by being held over.
  claim if before.can_vote() and not before.is_work_on_floor and before.has_no_repeats() {
    before.is_ahead(before.paper[0].bill) and not @is_ahead(before.paper[0].bill)
  }

  if not @can_vote() { return }
  (division, verdict) = (@forecast(), @verdict())
  @house.redeem(@deal)
  @mood = none
  if division.passes() {
    @treasury += division.business.revenue() - division.cost()
    @house.reward(@deal, division.business.sponsors())
    @mood = division.motion.aftermath()
    if division.business is :bill(proposal) { @acts.push(proposal.bill) }
  }

  // This follows the rewards, since a broken pledge cancels those too.
  @house.settle_pledges(verdict)
  @house.give_pledges(@deal)

  if not @is_work_on_floor { _ = @paper.remove(0) }
  @is_work_on_floor = false
  @deal = no_deal()
  @set_aside = no_deal()
  @votes_left -= 1
  @stage = :result(division)

  // The bills that are pledged now are among those that the warning counted.
  prove every bill: Bill {
    if @has_open_pledge(bill) { before.is_pledged(bill) }
  }

  prove @next_bills() == before.next_bills()
  prove if before.has_no_repeats() {
    every it in @paper {
      @has_open_pledge(it.bill) == (@votes_left > 0 and before.is_pledged(it.bill))
    }
  }

  prove if before.has_no_repeats() {
    @paper.count(it => @has_open_pledge(it.bill))
      == (if @votes_left > 0 { @paper.count(it => before.is_pledged(it.bill)) } else { 0 })
  }

  prove @next_bills().count(bill => @has_open_pledge(bill))
    <= @next_bills().count(bill => before.is_pledged(bill))
}

spec fn Game.after_vote(self) -> Game {
  var voted = copy self
  voted.call_vote()
  voted
}

// Offers that are set aside sway nobody and tie up nothing, and a vote spends none of them.
pub proof fn set_aside_counts_for_nothing(game: Game, seat: Seat, offer: Offer) {
  spec without = Game { ..game, set_aside: no_deal() }
  claim game.forecast() == without.forecast() and game.can_vote() == without.can_vote()
  claim game.refusal(seat, offer) == without.refusal(seat, offer)
  claim if game.can_vote() { game.after_vote() == without.after_vote() }
}

pub fn Game.is_work_passed(self) -> Bool {
  claim result == match @stage {
    :result(division) => division.business is :work(_) and division.passes()
    :retired => true
    :debate | :election(_) | :stuck => false
  }

  if @stage is :result(division) { return division.business is :work(_) and division.passes() }
  @stage is :retired
}

// The result of a session's last vote is showing, and another session is to come.
spec fn Game.is_time_to_hold_over(self) -> Bool {
  @stage is :result(_) and @vote_number() == 3 and @session != 8 and not @is_work_passed()
}

// The bills that went unheard, while it's time to choose one to hold over.
pub fn Game.leftovers(self) -> List<Bill> {
  claim every bill: Bill {
    result.has(bill) == (@is_time_to_hold_over() and @paper.any(it => it.bill == bill))
  }

  is_time =
    @stage is :result(_) and @votes_left == 0 and @session < session_count and not @is_work_passed()
  if is_time { @paper.map(it => it.bill) } else { [] }
}

// The bill of next session's that would never be heard, if this one were held over.
pub fn Game.displaced_by(self, bill: Bill) -> Bill {
  require @session < session_count

  // It's the one of the same kind, or the second if there are two.
  claim bills_for(@seed, @session + 1).last_where(it => it.kind == bill.kind) == result

  bills_after(@seed, @session)[place_for_held(bill.kind)]
}

// An open pledge has to name a bill that's still to be heard, so its bill can't be displaced.
pub fn Game.can_hold_over(self, bill: Bill) -> Bool {
  claim result
    == (@is_time_to_hold_over()
      and @paper.any(it => it.bill == bill)
      and not any it in @house.pledges { it.standing == :open and it.bill == @displaced_by(bill) })

  @leftovers().has(bill) and @house.holder_of(@displaced_by(bill)) is none
}

// Holds this bill over, in place of any that was chosen before. None takes the choice back.
pub fn Game.hold_over(edit self, choice: Bill?) {
  spec is_accepted = if choice is some(bill) {
    old @can_hold_over(bill)
  } else {
    old @is_time_to_hold_over()
  }

  claim @held == (if is_accepted { choice } else { old @held })

  // It's free, so taking it back leaves no trace.
  claim self == Game { ..old self, held: @held }

  is_allowed = if choice is some(bill) { @can_hold_over(bill) } else { not @leftovers().is_empty() }
  if is_allowed { @held = choice }
}

pub fn ends_in_election(session: Int) -> Bool {
  claim if session >= 1 { result == (session is 2 | 4 | 6) }

  session % 2 == 0 and session < session_count
}

// On election night, that session's election has been held already.
pub fn Game.is_election_ahead(self) -> Bool {
  claim result == (@session < 6 or (@session == 6 and @stage is not :election(_)))

  first = @session + Int(@stage is :election(_))
  any session in first..=session_count { ends_in_election(session) }
}

// Goes on from the result of a vote or an election to whatever comes next.
pub fn Game.proceed(edit self) {
  spec before = old self
  spec goes_on = before.stage is (:result(_) | :election(_)) and not before.is_work_passed()
  spec ends_session = goes_on and before.votes_left == 0
  spec polls = ends_session and before.stage is :result(_) and before.session is 2 | 4 | 6

  claim if before.stage is (:debate | :retired | :stuck) { self == before }
  claim (@stage is :retired) == before.is_work_passed()

  // A session runs until its votes are used. Elections follow sessions 2, 4 and 6, and the eighth
  // is the last.
  claim if goes_on and not ends_session { self == Game { ..before, stage: :debate } }
  claim (@stage is :election(_)) == polls
  claim if ends_session and before.session == 8 { @stage is :stuck }
  claim if ends_session and before.session < 8 and not polls {
    @stage is :debate
      and @session == before.session + 1
      and @votes_left == 3
      and @paper.size == 4
      and @mood is none
  } else {
    @session == before.session and @votes_left == before.votes_left
  }

  // Going on makes no offer and moves no business. Only a new session changes the order paper.
  claim @deal == before.deal and @is_work_on_floor == before.is_work_on_floor
  claim if @session == before.session { @paper == before.paper }

  // The bills that were shown for next session are the ones that are dealt.
  claim if @session != before.session { @paper.map(it => it.bill) == before.next_bills() }
  claim if @session == before.session { @next_bills() == before.next_bills() }

  // They're all different, and the one that was displaced is never heard.
  claim if @session != before.session and before.has_no_repeats() {
    @paper.all_distinct(it => it.bill)
      and (if before.held is some(bill) { not @is_ahead(before.displaced_by(bill)) } else { true })
  }

  // A choice lasts through an election, and changes only one session's bills.
  claim @held == (if @session == before.session { before.held } else { none })

  // The House changes only at an election, and then just as election night tells it.
  claim if @stage is not :election(_) { @house == old @house }
  claim if @stage is :election(defeats) {
    goes_by_the_risks(old @house, random.stream(@seed, @session), defeats)
  }

  claim if @stage is :election(defeats) { names_the_losers(old @house, defeats) }
  claim if @stage is :election(defeats) { fills_the_seats(old @house, @house, defeats) }
  claim if @stage is :election(defeats) { voids_the_losers_pledges(old @house, @house, defeats) }
  claim if @stage is :election(defeats) { writes_off_the_losers(old @house, @house, defeats) }

  if @stage is not (:result(_) | :election(_)) { return }
  if @is_work_passed() {
    @stage = :retired
  } else if @votes_left > 0 {
    @stage = :debate
  } else if @session == session_count {
    @stage = :stuck
  } else if @stage is :result(_) and ends_in_election(@session) {
    @hold_election()
  } else {
    @open_next_session()
  }
}

// The seed decides the luck, so reloading the page can't change the outcome.
fn Game.hold_election(edit self) {
  proved require @stage is not :debate

  var rng = random.stream(@seed, @session)
  @stage = :election(election.hold(edit @house, edit rng))
}

fn Game.open_next_session(edit self) {
  proved require @stage is not :debate and @votes_left == 0 and @session < session_count

  proof holding_repeats_nothing(@seed, @session + 1, @held)
  @session += 1
  @paper = order_paper(@seed, @session, @house, held: @held)
  @held = none
  @votes_left = votes_per_session
  @mood = none
  @stage = :debate
}
