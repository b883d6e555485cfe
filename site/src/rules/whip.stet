// The whip's advice on who can be moved. A lead moves a member by a favor, a project or both, and
// a waverer is one whom a pledge would move.
import ./bills { Bill }
import ./division { Division }
import ./game { Game }
import ./house { Deal, Seat, can_accept, price, seat_count }
import ./members { Member }
import ./voting { Motion, Offer, Vote, opinion, stated_score, swing, vote_for }

// What a lead asks the Speaker to spend. A pledge isn't among these, since it has to name a bill.
pub table Means | has_favor: Bool | has_project: Bool {
  favor         | true            | false
  project       | false           | true
  both          | true            | true
}

pub fn Means.alone(self) -> Offer { Offer { favor: @has_favor, project: @has_project } }

fn Means.added_to(self, made: Offer) -> Offer {
  Offer { ..made, favor: made.favor or @has_favor, project: made.project or @has_project }
}

fn Means.taken_from(self, made: Offer) -> Offer {
  Offer { ..made, favor: made.favor and not @has_favor, project: made.project and not @has_project }
}

// A way to change one member's vote, on top of whatever else they've been offered. The cost is in
// crowns.
pub data Lead { seat: Seat, means: Means, from: Vote, to: Vote, cost: Int = 0 }

pub fn Lead.is_taken(self, deal: Deal) -> Bool {
  claim result
    == not ((@means.has_favor and not deal[@seat].favor)
      or (@means.has_project and not deal[@seat].project))

  @means.added_to(deal[@seat]) == deal[@seat]
}

// What's on offer to the member once the Speaker has taken this lead, or taken it back.
pub fn Lead.toggled(self, deal: Deal) -> Offer {
  // It makes or withdraws what the lead names, and leaves the rest of the offer alone.
  claim result.favor == (if @means.has_favor { not @is_taken(deal) } else { deal[@seat].favor })
  claim result.project
    == (if @means.has_project { not @is_taken(deal) } else { deal[@seat].project })
  claim result.pledge == deal[@seat].pledge

  if @is_taken(deal) { @means.taken_from(deal[@seat]) } else { @means.added_to(deal[@seat]) }
}

// How much of the swing is down to these means, beside the rest of the offer that's been made.
pub fn added_swing(member: Member, motion: Motion, made: Offer, means: Means) -> Int {
  swing(member, motion, means.added_to(made)) - swing(member, motion, means.taken_from(made))
}

// Whether a favor and a project together move this member further than either does alone.
fn needs_both(member: Member, motion: Motion, pledge: Bill?) -> Bool {
  by_favor = swing(member, motion, Offer { favor: true, pledge })
  by_project = swing(member, motion, Offer { project: true, pledge })
  swing(member, motion, Offer { favor: true, project: true, pledge }) > max(by_favor, by_project)
}

// The means that change this member's vote, beside the offer that's been made, with no part wasted.
fn useful_means(member: Member, motion: Motion, made: Offer) -> List<Means> {
  var found = [Means.favor, Means.project].filter(it => added_swing(member, motion, made, it) > 0)

  // Once half of the pair is on offer, the other half is listed by itself.
  if made.favor == made.project and needs_both(member, motion, made.pledge) { found.push(:both) }
  found.filter(it => can_accept(member, it.alone()))
}

spec fn spent_on(lead: Lead) -> Offer {
  Offer { favor: lead.means.has_favor, project: lead.means.has_project }
}

// A lead never tempts the Speaker to spend on a vote that won't change as it says, whatever is on
// offer already. Taking one back undoes just that change.
spec fn tells_the_truth(division: Division, lead: Lead) -> Bool {
  member = division.house.members[lead.seat]
  now = vote_for(opinion(member, division.motion, division.deal[lead.seat]))
  then = vote_for(opinion(member, division.motion, lead.toggled(division.deal)))
  can_accept(member, spent_on(lead))
    and (lead.from, lead.to)
      == (if lead.is_taken(division.deal) { (then, now) } else { (now, then) })
    and lead.to != lead.from
    and lead.cost == price(member, spent_on(lead))
}

// A favor or a project that would change the member's vote has a lead of its own. If the pair
// would, some lead does as well as the pair.
spec fn is_listed(division: Division, seat: Int, found: [Lead]) -> Bool {
  (member, made) = (division.house.members[seat], division.deal[seat])
  every extra: Offer {
    raised = Offer {
      ..made,
      favor: made.favor or extra.favor,
      project: made.project or extra.project,
    }

    then = vote_for(opinion(member, division.motion, raised))
    is_pair = extra.favor and extra.project
    if extra.pledge is none
        and can_accept(member, extra)
        and then != vote_for(opinion(member, division.motion, made)) {
      found.any(it => it.seat == seat and it.to == then and (is_pair or spent_on(it) == extra))
    }
  }
}

fn leads_to(division: Division, seat: Seat) -> List<Lead> {
  claim every lead in result { lead.seat == seat and tells_the_truth(division, lead) }
  claim is_listed(division, seat, result)

  (member, motion, made) = (division.house.members[seat], division.motion, division.deal[seat])
  useful_means(member, motion, made).map(means => Lead {
    seat,
    means,
    from: vote_for(opinion(member, motion, means.taken_from(made))),
    to: vote_for(opinion(member, motion, means.added_to(made))),
    cost: price(member, means.alone()),
  })
}

// The biggest swings come first, and then the cheapest. A lead that's been taken keeps its place,
// so the list holds still as it's used.
pub fn leads(division: Division) -> List<Lead> {
  claim every lead in result { tells_the_truth(division, lead) }

  // Nobody who can be moved is left out.
  claim every seat in 0..seat_count { is_listed(division, seat, result) }

  (members, motion, deal) = (division.house.members, division.motion, division.deal)
  var found = List<Lead>()
  for seat in 0..seat_count { found.extend(leads_to(division, seat)) }

  found.sorted_by(
    lead => (-added_swing(members[lead.seat], motion, deal[lead.seat], lead.means), lead.cost)
  )
}

// A member whose vote a pledge would change, on top of whatever else they've been offered. Any
// bill that they can be pledged does as well as another.
pub data Waverer { key seat: Seat, from: Vote, to: Vote }

spec fn vote_with_pledge(game: Game, seat: Int, pledge: Bill?) -> Vote {
  offer = Offer { ..game.deal[seat], pledge }
  vote_for(stated_score(game.house.members[seat], game.forecast().motion, offer))
}

fn waverer_at(game: Game, seat: Seat) -> Waverer? {
  bill = try game.pledgeable(seat).first()
  (member, motion) = (game.house.members[seat], game.business().motion(game.mood))
  from = vote_for(opinion(member, motion, Offer { ..game.deal[seat], pledge: none }))
  to = vote_for(opinion(member, motion, Offer { ..game.deal[seat], pledge: bill }))
  if from == to { none } else { Waverer { seat, from, to } }
}

// Those whom a pledge would turn from no to aye come first.
pub fn waverers(game: Game) -> List<Waverer> {
  claim every found in result {
    found.from == vote_with_pledge(game, found.seat, none)
      and found.to != found.from
      and any bill: Bill {
        game.can_pledge(found.seat, bill) and found.to == vote_with_pledge(game, found.seat, bill)
      }
  }

  // Nobody whom a pledge would move is left out.
  claim every seat in 0..seat_count {
    every bill: Bill {
      if game.can_pledge(seat, bill)
          and vote_with_pledge(game, seat, bill) != vote_with_pledge(game, seat, none) {
        result.any(found => found.seat == seat)
      }
    }
  }

  var found = List<Waverer>()
  for seat in 0..seat_count {
    if waverer_at(game, seat) is some(waverer) { found.push(waverer) }
  }

  found.sorted_by(it => (it.from, it.to) != (:no, :aye))
}
