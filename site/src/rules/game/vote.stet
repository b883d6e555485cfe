// Forecasting the vote in hand, and holding it.
part of game

// How the House would divide if the vote were called now.
pub fn Game.forecast(self) -> Division {
  claim result.business == @business() and result.house == @house and result.deal == @deal

  // The mood counts on every vote. Everyone holds 2 against the great work, and 1 against a tax.
  claim if @is_work_on_floor {
    result.motion == Motion { helps: @work.helps, hurts: @work.hurts, burden: 2, mood: @mood }
  } else {
    bill = @paper[0].bill
    burden = if bill.kind == :tax { 1 } else { 0 }
    result.motion == Motion { helps: bill.helps, hurts: bill.hurts, burden, mood: @mood }
  }

  business = @business()
  Division { business, motion: business.motion(@mood), house: @house, deal: @deal }
}

// The crowns that have to be found before the vote can be called.
pub fn Game.shortfall(self) -> Int {
  spec needed = if @is_work_on_floor { @work.cost + @house.cost_of(@deal) } else { 0 }
  claim if @treasury >= needed { result == 0 } else { @treasury + result == needed }

  if @is_work_on_floor { max(0, @work.cost + @house.cost_of(@deal) - @treasury) } else { 0 }
}

pub fn Game.percent_saved(self) -> Int { 100 * min(@treasury, Int(@work.cost)) / @work.cost }

pub fn Game.can_vote(self) -> Bool {
  // An ordinary bill can always be put to the vote, so a penniless Speaker is never trapped.
  claim if @stage is :debate and not @is_work_on_floor { result }
  claim if @stage is :debate and @is_work_on_floor {
    result == (@treasury >= @work.cost + @house.cost_of(@deal))
  }

  claim if @stage is not :debate { not result }

  @stage is :debate and @shortfall() == 0
}

// The terms of these claims are spelled out in vote_claims.stet.
pub fn Game.call_vote(edit self) {
  spec before = old self
  spec is_held = before.can_vote()

  claim if not is_held { self == before }
  claim if is_held { @stage == :result(before.forecast()) and @deal == no_deal() }
  claim if is_held { pays_only_if_it_passes(before, self) }
  claim if is_held { sets_the_mood(before, self) }
  claim if is_held { takes_one_vote(before, self) }
  claim if is_held and before.is_work_on_floor { hears_no_bill(before, self) }
  claim if is_held and not before.is_work_on_floor { hears_the_first_bill(before, self) }
  claim if is_held and not before.is_work_on_floor { never_brings_it_back(before, self) }

  claim if is_held { settles_the_debts(before, self) }
  claim if is_held { counts_the_favors_called(before, self) }
  claim @house.lapsed == before.house.lapsed
  claim changes_members_only_by_projects(before, self)

  claim if is_held { settles_the_open_pledges(before, self) }
  claim if is_held { opens_the_offers(before.house, @house, before.deal) }
  claim if is_held { leaves_the_grudges(before, self) }

  claim warned_of_every_loss(before, self)
  claim if is_held and not @is_work_passed() { warned_of_too_many_today(before, self) }
  claim if is_held and not @is_work_passed() { warned_of_too_many_next_session(before, self) }

  if not @can_vote() { return }
  (division, verdict) = (@forecast(), @verdict())
  @house.redeem(@deal)
  @mood = none
  if division.passes() {
    @treasury += division.business.revenue() - division.cost()
    @house.reward(@deal, division.business.sponsors())
    @mood = division.motion.aftermath()
    if division.business is :bill(proposal) { @acts.push(proposal.bill) }
  }

  // This follows the rewards, since a broken pledge cancels those too.
  @house.settle_pledges(verdict)
  @house.give_pledges(@deal)

  if not @is_work_on_floor { _ = @paper.remove(0) }
  @is_work_on_floor = false
  @deal = no_deal()
  @set_aside = no_deal()
  @votes_left -= 1
  @stage = :result(division)

  proof the_warning_counted_every_pledge(before, self)
}

pub fn Game.is_work_passed(self) -> Bool {
  claim result == match @stage {
    :result(division) => division.business is :work(_) and division.passes()
    :retired => true
    :debate | :election(_) | :stuck => false
  }

  if @stage is :result(division) { return division.business is :work(_) and division.passes() }
  @stage is :retired
}
