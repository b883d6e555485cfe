// Forecasting the vote in hand, and holding it.
part of game

// How the House would divide if the vote were called now.
pub fn Game.forecast(self) -> Division {
  claim result.business == @business() and result.house == @house and result.deal == @deal

  // The mood counts on every vote. Everyone holds 2 against the great work, and 1 against a tax.
  claim if @is_work_on_floor {
    result.motion == Motion { helps: @work.helps, hurts: @work.hurts, burden: 2, mood: @mood }
  } else {
    bill = @paper[0].bill
    burden = if bill.kind == :tax { 1 } else { 0 }
    result.motion == Motion { helps: bill.helps, hurts: bill.hurts, burden, mood: @mood }
  }

  business = @business()
  Division { business, motion: business.motion(@mood), house: @house, deal: @deal }
}

// The crowns that have to be found before the vote can be called.
pub fn Game.shortfall(self) -> Int {
  spec needed = if @is_work_on_floor { @work.cost + @house.cost_of(@deal) } else { 0 }
  claim if @treasury >= needed { result == 0 } else { @treasury + result == needed }

  if @is_work_on_floor { max(0, @work.cost + @house.cost_of(@deal) - @treasury) } else { 0 }
}

pub fn Game.percent_saved(self) -> Int { 100 * min(@treasury, Int(@work.cost)) / @work.cost }

pub fn Game.can_vote(self) -> Bool {
  // An ordinary bill can always be put to the vote, so a penniless Speaker is never trapped.
  claim if @stage is :debate and not @is_work_on_floor { result }
  claim if @stage is :debate and @is_work_on_floor {
    result == (@treasury >= @work.cost + @house.cost_of(@deal))
  }

  claim if @stage is not :debate { not result }

  @stage is :debate and @shortfall() == 0
}

pub fn Game.call_vote(edit self) {
  spec before = old self
  spec passed = before.forecast().passes()
  spec gain = before.business().revenue() - before.house.cost_of(before.deal)

  claim if not before.can_vote() { self == before }
  claim if before.can_vote() { @stage == :result(before.forecast()) and @deal == no_deal() }
  claim if before.can_vote() {
    @treasury == before.treasury + (if passed { gain } else { 0 })
  }

  // Each favor that was called is used up, and only a bill that passes earns new ones. A member
  // whose pledge is broken then cancels them all, and bears a grudge.
  claim if before.can_vote() {
    every seat in 0..seat_count {
      @house.members[seat].favors
        == (if before.lets_down(seat) { 0 } else { before.stated_debt(seat) })
    }
  }

  claim if before.can_vote() {
    every seat, was in before.house.members {
      @house.members[seat].has_grudge == (was.has_grudge or before.lets_down(seat))
    }
  }

  // Nobody takes up a grudge or cancels a favor without a warning that names them.
  claim every seat, was in before.house.members {
    now = @house.members[seat]
    before.would_break().any(pledge => pledge.seat == seat)
      or (now.has_grudge == was.has_grudge
        and now.favors >= was.favors - Int(before.deal[seat].favor))
  }

  // Unless it passes the great work, no vote leaves a session with more pledged bills than votes
  // without a warning that gave those numbers.
  claim if before.can_vote() and before.has_no_repeats() and not @is_work_passed() {
    today = @paper.count(it => @has_open_pledge(it.bill))
    today <= @votes_left
      or before.would_overbook()
        .any(it => (it.session, it.pledged, it.votes) == (@session, today, @votes_left))
  }

  claim if before.can_vote() and not @is_work_passed() {
    next = @next_bills().count(bill => @has_open_pledge(bill))
    next <= 3
      or before.would_overbook()
        .any(it => (it.session, it.pledged, it.votes) == (@session + 1, next, 3))
  }

  // The pledges that were open are settled, and each that's broken records what was cancelled.
  claim if before.can_vote() {
    every at, was in before.house.pledges {
      now = @house.pledges[at]
      is_breach = was.standing == :open and now.standing == :broken
      now.standing == before.stated_fate(was)
        and now.cancelled == (if is_breach { before.stated_debt(was.seat) } else { was.cancelled })
    }
  }

  // Those that were on offer become open, whether the vote passes or falls, and no others do.
  claim if before.can_vote() { opens_the_offers(before.house, @house, before.deal) }

  // Each favor that was called is counted as redeemed, and none as lost.
  claim if before.can_vote() {
    @house.redeemed == before.house.redeemed + before.deal.count(offer => offer.favor)
  }

  claim @house.lapsed == before.house.lapsed

  // Nobody's interests or limit change. A project that's built meets a wish and steadies a seat.
  claim every seat, was in before.house.members {
    now = @house.members[seat]
    is_built = before.can_vote() and passed and before.deal[seat].project
    is_same_person(was, now)
      and now.wish == (if is_built { none } else { was.wish })
      and now.footing == (if is_built { safer(was.footing) } else { was.footing })
  }

  // Only what passes sets the mood.
  claim if before.can_vote() {
    motion = before.forecast().motion
    if passed { @mood == Mood { cheered: motion.helps, sore: motion.hurts } } else { @mood is none }
  }

  // The vote is one of the session's three. A bill is heard once, and is law only if it passed.
  claim if before.can_vote() {
    @votes_left == before.votes_left - 1 and @session == before.session and not @is_work_on_floor
  }

  claim if before.can_vote() and before.is_work_on_floor {
    @paper == before.paper and @acts == before.acts
  }

  claim if before.can_vote() and not before.is_work_on_floor {
    @paper == before.paper[1..]
      and (if passed {
        @acts == before.acts + [before.paper[0].bill]
      } else {
        @acts == before.acts
      })
  }

  // It can't come back, even by being held over.
  claim if before.can_vote() and not before.is_work_on_floor and before.has_no_repeats() {
    before.is_ahead(before.paper[0].bill) and not @is_ahead(before.paper[0].bill)
  }

  if not @can_vote() { return }
  (division, verdict) = (@forecast(), @verdict())
  @house.redeem(@deal)
  @mood = none
  if division.passes() {
    @treasury += division.business.revenue() - division.cost()
    @house.reward(@deal, division.business.sponsors())
    @mood = division.motion.aftermath()
    if division.business is :bill(proposal) { @acts.push(proposal.bill) }
  }

  // This follows the rewards, since a broken pledge cancels those too.
  @house.settle_pledges(verdict)
  @house.give_pledges(@deal)

  if not @is_work_on_floor { _ = @paper.remove(0) }
  @is_work_on_floor = false
  @deal = no_deal()
  @set_aside = no_deal()
  @votes_left -= 1
  @stage = :result(division)

  // The bills that are pledged now are among those that the warning counted.
  prove every bill: Bill {
    if @has_open_pledge(bill) { before.is_pledged_or_on_offer(bill) }
  }

  prove @next_bills() == before.next_bills()
  prove if before.has_no_repeats() {
    every it in @paper {
      @has_open_pledge(it.bill) == (@votes_left > 0 and before.is_pledged_or_on_offer(it.bill))
    }
  }

  prove if before.has_no_repeats() {
    @paper.count(it => @has_open_pledge(it.bill))
      == (if @votes_left > 0 {
        @paper.count(it => before.is_pledged_or_on_offer(it.bill))
      } else {
        0
      })
  }

  prove @next_bills().count(bill => @has_open_pledge(bill))
    <= @next_bills().count(bill => before.is_pledged_or_on_offer(bill))
}

spec fn Game.lets_down(self, seat: Int) -> Bool {
  any pledge in @house.pledges {
    pledge.seat == seat and pledge.standing == :open and @stated_fate(pledge) == :broken
  }
}

// What a member owes after the vote in hand, unless it breaks a pledge to them.
spec fn Game.stated_debt(self, seat: Int) -> Int {
  left = @house.members[seat].favors - Int(@deal[seat].favor)
  thanks = Int(@deal[seat].project) + Int(@business().sponsors().has(seat))
  if @forecast().passes() { min(left + thanks, 3) } else { left }
}

spec fn Game.has_open_pledge(self, bill: Bill) -> Bool {
  any it in @house.pledges { it.standing == :open and it.bill == bill }
}

pub fn Game.is_work_passed(self) -> Bool {
  claim result == match @stage {
    :result(division) => division.business is :work(_) and division.passes()
    :retired => true
    :debate | :election(_) | :stuck => false
  }

  if @stage is :result(division) { return division.business is :work(_) and division.passes() }
  @stage is :retired
}
