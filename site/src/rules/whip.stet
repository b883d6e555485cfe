// The whip's advice on who can be moved. It changes a game only through the game's own moves.
import ./bills { Bill }
import ./casting { Proposal, motion_for }
import ./division { Business, Division }
import ./game { Game }
import ./house { Deal, Seat, all_seats, can_accept, no_deal, price, seat_count }
import ./members { Member, max_favors }
import ./voting { Mood, Motion, Offer, Vote, count, opinion, vote_for }

// A way to change one member's vote. The cost is in crowns.
pub data Lead { seat: Seat, offer: Offer, from: Vote, to: Vote, cost: Int = 0 }

pub fn Lead.is_taken(self, deal: Deal) -> Bool { deal[@seat] == @offer }

// What's on offer to the member once the Speaker has taken this lead, or taken it back.
pub fn Lead.toggled(self, deal: Deal) -> Offer {
  // It makes or withdraws what the lead names, and leaves the rest of the offer alone.
  claim result.favor == (if @offer.favor { not @is_taken(deal) } else { deal[@seat].favor })
  claim result.project == (if @offer.project { not @is_taken(deal) } else { deal[@seat].project })

  if @is_taken(deal) { Offer {} } else { @offer }
}

// How much an offer widens the margin. Turning a no into an aye is worth two.
pub fn swing(member: Member, motion: Motion, offer: Offer) -> Int {
  spec from = vote_for(opinion(member, motion, Offer {}))
  spec to = vote_for(opinion(member, motion, offer))
  claim result == (Int(to == :aye) - Int(to == :no)) - (Int(from == :aye) - Int(from == :no))

  opinion(member, motion, offer).clamp(-1, 1) - opinion(member, motion, Offer {}).clamp(-1, 1)
}

// The offers that would change this member's vote, with no part wasted.
pub fn useful_offers(member: Member, motion: Motion) -> List<Offer> {
  claim every offer in result {
    can_accept(member, offer) and swing(member, motion, offer) > 0
  }

  // Nothing that the member would take does better than the best of these.
  claim every offer: Offer {
    if can_accept(member, offer) and swing(member, motion, offer) > 0 {
      result.any(listed => swing(member, motion, listed) >= swing(member, motion, offer))
    }
  }

  (favor, project) = (Offer { favor: true }, Offer { project: true })
  both = Offer { favor: true, project: true }
  (by_favor, by_project) = (swing(member, motion, favor), swing(member, motion, project))

  var offers = List<Offer>()
  if by_favor > 0 { offers.push(favor) }
  if by_project > 0 { offers.push(project) }
  if swing(member, motion, both) > max(by_favor, by_project) { offers.push(both) }
  offers.filter(offer => can_accept(member, offer))
}

spec fn is_listed(member: Member, motion: Motion, seat: Int, found: [Lead]) -> Bool {
  useful_offers(member, motion).is_empty() or found.any(lead => lead.seat == seat)
}

// The biggest swings come first, and then the cheapest. The deal so far is ignored, so the list
// holds still as it's used.
pub fn leads(division: Division) -> List<Lead> {
  // A lead never tempts the Speaker to spend on a vote that won't change as it says, whatever is
  // on offer already. Taking one back undoes just that change.
  claim every lead in result {
    member = division.house.members[lead.seat]
    now = vote_for(opinion(member, division.motion, division.deal[lead.seat]))
    then = vote_for(opinion(member, division.motion, lead.toggled(division.deal)))
    can_accept(member, lead.offer)
      and (lead.from, lead.to)
        == (if lead.is_taken(division.deal) { (then, now) } else { (now, then) })
      and lead.to != lead.from
      and lead.cost == price(member, lead.offer)
  }

  // Nobody who can be moved is left out.
  claim every seat, member in division.house.members {
    is_listed(member, division.motion, seat, result)
  }

  (members, motion) = (division.house.members, division.motion)
  var found = List<Lead>()
  for seat in 0..seat_count {
    invariant every done in 0..seat { is_listed(members[done], motion, done, found) }

    from = vote_for(opinion(members[seat], motion, Offer {}))
    for at, offer in useful_offers(members[seat], motion) {
      invariant every done in 0..seat { is_listed(members[done], motion, done, found) }
      invariant at == 0 or found.any(lead => lead.seat == seat)

      to = vote_for(opinion(members[seat], motion, offer))
      found.push(Lead { seat, offer, from, to, cost: price(members[seat], offer) })
    }
  }

  found.sorted_by(lead => (-swing(members[lead.seat], motion, lead.offer), lead.cost))
}

// Whether a favor from this member would change their vote on the great work.
pub fn matters_to_work(game: Game, member: Member) -> Bool {
  spec motion = Motion { helps: game.work.helps, hurts: game.work.hurts, burden: 2 }
  spec asked = vote_for(opinion(member, motion, Offer { favor: true }))
  claim result == (asked != vote_for(opinion(member, motion, Offer {})))

  swing(member, Business.work(game.work).motion(none), Offer { favor: true }) > 0
}

// How the great work would fare, in no particular mood, if every favor that helps were called in.
pub fn promises(game: Game) -> Division {
  claim result.house == game.house and result.business == :work(game.work)
  claim result.motion == Motion { helps: game.work.helps, hurts: game.work.hurts, burden: 2 }
  claim every seat, member in game.house.members {
    result.deal[seat] == Offer { favor: member.favors > 0 and matters_to_work(game, member) }
  }

  business = Business.work(game.work)
  deal = List.filled_by(seat_count, seat => {
    member = game.house.members[seat]
    Offer { favor: member.favors > 0 and matters_to_work(game, member) }
  })

  Division { business, motion: business.motion(none), house: game.house, deal }
}

// Gives the great work the floor, with every favor on offer that would change a vote.
pub fn bring_up_work(edit game: Game) {
  claim game.house == old game.house and game.treasury == old game.treasury
  claim game.stage == old game.stage and game.votes_left == old game.votes_left
  claim if game.stage is :debate { game.is_work_on_floor }

  game.move_work(true)
  motion = game.forecast().motion
  for seat in all_seats() {
    offer = Offer { favor: true }
    if swing(game.house.members[seat], motion, offer) > 0 { game.make_offer(seat, offer) }
  }
}

// Whether the great work would pass on this vote, by favors alone.
pub fn is_work_within_reach(game: Game) -> Bool {
  var trial = copy game
  trial.move_work(false)
  bring_up_work(edit trial)
  trial.can_vote() and trial.forecast().passes()
}

fn unaided_margin(game: Game, motion: Motion) -> Int {
  count(game.house.opinions(motion, no_deal())).margin()
}

// The ayes less the noes, if the bill were put to the vote in this mood with nothing on offer.
spec fn stated_margin(game: Game, bill: Bill, mood: Mood?) -> Int {
  burden = if bill.kind == :tax { 1 } else { 0 }
  motion = Motion { helps: bill.helps, hurts: bill.hurts, burden, mood }
  scores = game.house.opinions(motion, no_deal())
  scores.count(score => score > 0) - scores.count(score => score < 0)
}

pub fn margin_now(game: Game, bill: Bill) -> Int {
  claim result == stated_margin(game, bill, game.mood)

  unaided_margin(game, motion_for(bill, game.mood))
}

// A bill's margin if the business on the floor passes first.
pub fn margin_after_this(game: Game, bill: Bill) -> Int {
  spec first = game.forecast().motion
  claim result == stated_margin(game, bill, Mood { cheered: first.helps, sore: first.hurts })

  unaided_margin(game, motion_for(bill, game.forecast().motion.aftermath()))
}

// A sponsor who already owes all that anyone can adds nothing.
pub fn favors_from(game: Game, proposal: Proposal) -> Int {
  proposal.sponsors.count(seat => game.house.members[seat].favors < max_favors)
}

pub fn favors_at_risk(game: Game) -> Int {
  game.house.members.sum(member => if member.footing == :safe { 0 } else { Int(member.favors) })
}
