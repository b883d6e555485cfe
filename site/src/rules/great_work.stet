// How near the great work is to passing: which favors have a ★, and what's been promised.
import ./division { Business, Division }
import ./game { Game }
import ./house { Seat, all_seats, seat_count }
import ./members { Member }
import ./voting { Motion, Offer, Vote, count, opinion, stated_score, swing, vote_for }
import ./whip { added_swing }

// Whether a favor from this member would change their vote on the great work, mood aside.
pub fn matters_to_work(game: Game, member: Member) -> Bool {
  spec motion = Motion { helps: game.work.helps, hurts: game.work.hurts, burden: 2 }
  spec asked = vote_for(opinion(member, motion, Offer { favor: true }))
  claim result == (asked != vote_for(opinion(member, motion, Offer {})))

  swing(member, Business.work(game.work).motion(none), Offer { favor: true }) > 0
}

// While the great work has the floor, a ★ follows that vote as it stands, with the mood and any
// project that's on offer. At other times it leaves both aside.
pub fn has_star(game: Game, seat: Seat) -> Bool {
  spec mood = if game.is_work_on_floor { game.mood } else { none }
  spec project = game.is_work_on_floor and game.deal[seat].project
  spec motion = Motion { helps: game.work.helps, hurts: game.work.hurts, burden: 2, mood }
  spec asked = stated_score(game.house.members[seat], motion, Offer { favor: true, project })
  spec unasked = stated_score(game.house.members[seat], motion, Offer { favor: false, project })
  claim result == (vote_for(asked) != vote_for(unasked))

  member = game.house.members[seat]
  if not game.is_work_on_floor { return matters_to_work(game, member) }
  added_swing(member, game.business().motion(game.mood), game.deal[seat], :favor) > 0
}

// A favor that's been called is still held until the vote.
pub fn stars_held(game: Game) -> Int {
  claim result == range_list(0, seat_count)
    .count(seat => { game.house.members[seat].favors > 0 and has_star(game, seat) })

  all_seats().count(seat => game.house.members[seat].favors > 0 and has_star(game, seat))
}

// How a member would vote if the Speaker called in their favor, or took it back.
spec fn vote_with_favor(game: Game, seat: Seat, favor: Bool) -> Vote {
  var tried = copy game
  tried.make_offer(seat, Offer { ..game.deal[seat], favor })
  vote_for(tried.forecast().opinions()[seat])
}

// On the great work's own vote, no starred favor is wasted, and no useful one goes unmarked.
pub proof fn a_star_changes_the_vote(game: Game, seat: Seat) {
  require game.stage is :debate and game.is_work_on_floor and game.house.members[seat].favors > 0
  claim has_star(game, seat)
    == (vote_with_favor(game, seat, true) != vote_with_favor(game, seat, false))
}

// How the great work would fare, in no particular mood, if every favor that helps were called in.
pub fn promises(game: Game) -> Division {
  claim result.house == game.house and result.business == :work(game.work)
  claim result.motion == Motion { helps: game.work.helps, hurts: game.work.hurts, burden: 2 }
  claim every seat, member in game.house.members {
    result.deal[seat] == Offer { favor: member.favors > 0 and matters_to_work(game, member) }
  }

  business = Business.work(game.work)
  deal = List.filled_by(seat_count, seat => {
    member = game.house.members[seat]
    Offer { favor: member.favors > 0 and matters_to_work(game, member) }
  })

  Division { business, motion: business.motion(none), house: game.house, deal }
}

// Whether the great work would pass on this vote, by favors alone.
pub fn is_work_within_reach(game: Game) -> Bool {
  var trial = copy game
  trial.move_work(false)
  trial.bring_up_work()
  trial.can_vote() and trial.forecast().passes()
}
