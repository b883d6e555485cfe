// The whip's advice on who can be moved. A lead moves a member by a favor, a project or both, and
// a waverer is one whom a pledge would move.
import ./bills { Bill }
import ./division { Division }
import ./game { Game }
import ./house { Deal, Seat, can_accept, price, seat_count }
import ./members { Member }
import ./voting { Motion, Offer, Vote, opinion, stated_score, swing, vote_for }

// A way to change one member's vote by a favor, a project or both, on top of whatever else they've
// been offered. The cost is in crowns.
pub data Lead { seat: Seat, offer: Offer, from: Vote, to: Vote, cost: Int = 0 }

pub fn Lead.is_taken(self, deal: Deal) -> Bool {
  claim result
    == not ((@offer.favor and not deal[@seat].favor)
      or (@offer.project and not deal[@seat].project))

  deal[@seat].plus(@offer) == deal[@seat]
}

// What's on offer to the member once the Speaker has taken this lead, or taken it back.
pub fn Lead.toggled(self, deal: Deal) -> Offer {
  // It makes or withdraws what the lead names, and leaves the rest of the offer alone.
  claim result.favor == (if @offer.favor { not @is_taken(deal) } else { deal[@seat].favor })
  claim result.project == (if @offer.project { not @is_taken(deal) } else { deal[@seat].project })
  claim result.pledge == deal[@seat].pledge

  if @is_taken(deal) { deal[@seat].minus(@offer) } else { deal[@seat].plus(@offer) }
}

// How much of the swing is down to this offer, beside the one that's been made.
pub fn added_swing(member: Member, motion: Motion, made: Offer, offer: Offer) -> Int {
  swing(member, motion, made.plus(offer)) - swing(member, motion, made.minus(offer))
}

// The offers that change this member's vote, beside the one that's been made, with no part wasted.
fn useful_offers(member: Member, motion: Motion, made: Offer) -> List<Offer> {
  (favor, project) = (Offer { favor: true }, Offer { project: true })
  both = Offer { favor: true, project: true }
  pledged = made.minus(both)
  by_either =
    max(swing(member, motion, pledged.plus(favor)), swing(member, motion, pledged.plus(project)))
  by_both = swing(member, motion, pledged.plus(both))

  var offers = [favor, project].filter(offer => added_swing(member, motion, made, offer) > 0)

  // Once half of the pair is on offer, the other half is listed by itself.
  if made.favor == made.project and by_both > by_either { offers.push(both) }
  offers.filter(offer => can_accept(member, offer))
}

// A lead never tempts the Speaker to spend on a vote that won't change as it says, whatever is on
// offer already. Taking one back undoes just that change.
spec fn tells_the_truth(division: Division, lead: Lead) -> Bool {
  member = division.house.members[lead.seat]
  now = vote_for(opinion(member, division.motion, division.deal[lead.seat]))
  then = vote_for(opinion(member, division.motion, lead.toggled(division.deal)))
  can_accept(member, lead.offer)
    and (lead.from, lead.to)
      == (if lead.is_taken(division.deal) { (then, now) } else { (now, then) })
    and lead.to != lead.from
    and lead.cost == price(member, lead.offer)
}

// A favor or a project that would change the member's vote has a lead of its own. If the pair
// would, some lead does as well as the pair.
spec fn is_listed(division: Division, seat: Int, found: [Lead]) -> Bool {
  (member, made) = (division.house.members[seat], division.deal[seat])
  every offer: Offer {
    then = vote_for(opinion(member, division.motion, made.plus(offer)))
    is_pair = offer.favor and offer.project
    if offer.pledge is none
        and can_accept(member, offer)
        and then != vote_for(opinion(member, division.motion, made)) {
      found.any(lead => lead.seat == seat and lead.to == then and (is_pair or lead.offer == offer))
    }
  }
}

fn leads_to(division: Division, seat: Seat) -> List<Lead> {
  claim every lead in result { lead.seat == seat and tells_the_truth(division, lead) }
  claim is_listed(division, seat, result)

  (member, motion, made) = (division.house.members[seat], division.motion, division.deal[seat])
  useful_offers(member, motion, made).map(offer => Lead {
    seat,
    offer,
    from: vote_for(opinion(member, motion, made.minus(offer))),
    to: vote_for(opinion(member, motion, made.plus(offer))),
    cost: price(member, offer),
  })
}

// The biggest swings come first, and then the cheapest. A lead that's been taken keeps its place,
// so the list holds still as it's used.
pub fn leads(division: Division) -> List<Lead> {
  claim every lead in result { tells_the_truth(division, lead) }

  // Nobody who can be moved is left out.
  claim every seat in 0..seat_count { is_listed(division, seat, result) }

  (members, motion, deal) = (division.house.members, division.motion, division.deal)
  var found = List<Lead>()
  for seat in 0..seat_count { found.extend(leads_to(division, seat)) }

  found.sorted_by(
    lead => (-added_swing(members[lead.seat], motion, deal[lead.seat], lead.offer), lead.cost)
  )
}

// A member whose vote a pledge would change, on top of whatever else they've been offered. Any
// bill that they can be pledged does as well as another.
pub data Waverer { key seat: Seat, from: Vote, to: Vote }

spec fn vote_with_pledge(game: Game, seat: Int, pledge: Bill?) -> Vote {
  offer = Offer { ..game.deal[seat], pledge }
  vote_for(stated_score(game.house.members[seat], game.forecast().motion, offer))
}

fn waverer_at(game: Game, seat: Seat) -> Waverer? {
  bill = try game.pledgeable(seat).first()
  (member, motion) = (game.house.members[seat], game.business().motion(game.mood))
  from = vote_for(opinion(member, motion, Offer { ..game.deal[seat], pledge: none }))
  to = vote_for(opinion(member, motion, Offer { ..game.deal[seat], pledge: bill }))
  if from == to { none } else { Waverer { seat, from, to } }
}

// Those whom a pledge would turn from no to aye come first.
pub fn waverers(game: Game) -> List<Waverer> {
  claim every found in result {
    found.from == vote_with_pledge(game, found.seat, none)
      and found.to != found.from
      and any bill: Bill {
        game.can_pledge(found.seat, bill) and found.to == vote_with_pledge(game, found.seat, bill)
      }
  }

  // Nobody whom a pledge would move is left out.
  claim every seat in 0..seat_count {
    every bill: Bill {
      if game.can_pledge(seat, bill)
          and vote_with_pledge(game, seat, bill) != vote_with_pledge(game, seat, none) {
        result.any(found => found.seat == seat)
      }
    }
  }

  var found = List<Waverer>()
  for seat in 0..seat_count {
    if waverer_at(game, seat) is some(waverer) { found.push(waverer) }
  }

  found.sorted_by(it => (it.from, it.to) != (:no, :aye))
}
