// What `call_vote` is proved to do. Most of these compare the game before a vote with the game
// after it. None of this runs, and it's kept apart from the code so that one slip can't change
// both.
part of game

spec fn pays_only_if_it_passes(before: Game, after: Game) -> Bool {
  gain = before.business().revenue() - before.house.cost_of(before.deal)
  after.treasury == before.treasury + (if before.forecast().passes() { gain } else { 0 })
}

// Only what passes sets the mood.
spec fn sets_the_mood(before: Game, after: Game) -> Bool {
  motion = before.forecast().motion
  if before.forecast().passes() {
    after.mood == Mood { cheered: motion.helps, sore: motion.hurts }
  } else {
    after.mood is none
  }
}

// The vote is one of the session's three, and the great work leaves the floor.
spec fn takes_one_vote(before: Game, after: Game) -> Bool {
  after.votes_left == before.votes_left - 1
    and after.session == before.session
    and not after.is_work_on_floor
}

spec fn hears_no_bill(before: Game, after: Game) -> Bool {
  after.paper == before.paper and after.acts == before.acts
}

// A bill is heard once, and is law only if it passed.
spec fn hears_the_first_bill(before: Game, after: Game) -> Bool {
  after.paper == before.paper[1..]
    and (if before.forecast().passes() {
      after.acts == before.acts + [before.paper[0].bill]
    } else {
      after.acts == before.acts
    })
}

// The bill that was heard can't come back, even by being held over.
spec fn never_brings_it_back(before: Game, after: Game) -> Bool {
  if before.has_no_repeats() {
    before.is_ahead(before.paper[0].bill) and not after.is_ahead(before.paper[0].bill)
  }
}

// Each favor that was called is used up, and only a bill that passes earns new ones. A member whose
// pledge is broken then cancels them all.
spec fn settles_the_debts(before: Game, after: Game) -> Bool {
  every seat in 0..seat_count {
    after.house.members[seat].favors
      == (if before.lets_down(seat) { 0 } else { before.stated_debt(seat) })
  }
}

spec fn counts_the_favors_called(before: Game, after: Game) -> Bool {
  after.house.redeemed == before.house.redeemed + before.deal.count(offer => offer.favor)
}

// Nobody's interests or limit change. A project that's built meets a wish and steadies a seat.
spec fn changes_members_only_by_projects(before: Game, after: Game) -> Bool {
  every seat, was in before.house.members {
    now = after.house.members[seat]
    is_built = before.can_vote() and before.forecast().passes() and before.deal[seat].project
    is_same_person(was, now)
      and now.wish == (if is_built { none } else { was.wish })
      and now.footing == (if is_built { safer(was.footing) } else { was.footing })
  }
}

// The pledges that were open are settled, and each that's broken records what was cancelled.
spec fn settles_the_open_pledges(before: Game, after: Game) -> Bool {
  before.house.pledges.size <= after.house.pledges.size and every at, was in before.house.pledges {
    now = after.house.pledges[at]
    is_breach = was.standing == :open and now.standing == :broken
    now.standing == before.stated_fate(was)
      and now.cancelled == (if is_breach { before.stated_debt(was.seat) } else { was.cancelled })
  }
}

// A member whose pledge is broken takes up a grudge. Nobody else does, and nobody drops one.
spec fn leaves_the_grudges(before: Game, after: Game) -> Bool {
  every seat, was in before.house.members {
    after.house.members[seat].has_grudge == (was.has_grudge or before.lets_down(seat))
  }
}

// Nobody takes up a grudge or cancels a favor without a warning that names them.
spec fn warned_of_every_loss(before: Game, after: Game) -> Bool {
  every seat, was in before.house.members {
    now = after.house.members[seat]
    before.would_break().any(pledge => pledge.seat == seat)
      or (now.has_grudge == was.has_grudge
        and now.favors >= was.favors - Int(before.deal[seat].favor))
  }
}

// If this session is left with more pledged bills than votes, a warning gave those numbers.
spec fn warned_of_too_many_today(before: Game, after: Game) -> Bool {
  today = after.paper.count(it => after.has_open_pledge(it.bill))
  if before.has_no_repeats() and today > after.votes_left {
    before.would_overbook()
      .any(it => (it.session, it.pledged, it.votes) == (after.session, today, after.votes_left))
  }
}

spec fn warned_of_too_many_next_session(before: Game, after: Game) -> Bool {
  next = after.next_bills().count(bill => after.has_open_pledge(bill))
  if next > 3 {
    before.would_overbook()
      .any(it => (it.session, it.pledged, it.votes) == (after.session + 1, next, 3))
  }
}

spec fn Game.lets_down(self, seat: Int) -> Bool {
  any pledge in @house.pledges {
    pledge.seat == seat and pledge.standing == :open and @stated_fate(pledge) == :broken
  }
}

// What a member owes after the vote in hand, unless it breaks a pledge to them.
spec fn Game.stated_debt(self, seat: Int) -> Int {
  left = @house.members[seat].favors - Int(@deal[seat].favor)
  thanks = Int(@deal[seat].project) + Int(@business().sponsors().has(seat))
  if @forecast().passes() { min(left + thanks, 3) } else { left }
}

spec fn Game.has_open_pledge(self, bill: Bill) -> Bool {
  any it in @house.pledges { it.standing == :open and it.bill == bill }
}

// The bills that are pledged after a vote are among those that its warning counted.
proof fn the_warning_counted_every_pledge(before: Game, after: Game) {
  require before.can_vote() and after.stage == :result(before.forecast())
  require after.seed == before.seed and after.held == before.held
  require takes_one_vote(before, after)
  require hears_no_bill(before, after) or not before.is_work_on_floor
  require hears_the_first_bill(before, after) or before.is_work_on_floor
  require keeps_the_record(before.house.pledges, after.house.pledges)
  require settles_the_open_pledges(before, after)
  require opens_the_offers(before.house, after.house, before.deal)
  claim if not after.is_work_passed() { warned_of_too_many_today(before, after) }
  claim if not after.is_work_passed() { warned_of_too_many_next_session(before, after) }

  prove every bill: Bill {
    if after.has_open_pledge(bill) { before.is_pledged_or_on_offer(bill) }
  }

  prove after.next_bills() == before.next_bills()
  prove if before.has_no_repeats() {
    every it in after.paper {
      after.has_open_pledge(it.bill)
        == (after.votes_left > 0 and before.is_pledged_or_on_offer(it.bill))
    }
  }

  prove if before.has_no_repeats() {
    counted = after.paper.count(it => before.is_pledged_or_on_offer(it.bill))
    after.paper.count(it => after.has_open_pledge(it.bill))
      == (if after.votes_left > 0 { counted } else { 0 })
  }

  prove after.next_bills().count(bill => after.has_open_pledge(bill))
    <= after.next_bills().count(bill => before.is_pledged_or_on_offer(bill))
}
