// The two warnings before a vote: of pledges that it would break, and of too many pledges.
part of game

// The pledges that would be broken if the vote were called now.
pub fn Game.would_break(self) -> List<Pledge> {
  claim every pledge: Pledge {
    result.has(pledge)
      == (@can_vote()
        and @house.pledges.has(pledge)
        and pledge.standing == :open
        and @stated_fate(pledge) == :broken)
  }

  if not @can_vote() { return [] }
  verdict = @verdict()
  @house.pledges.filter(pledge => pledge.is_broken_by(verdict))
}

// A session that has more bills pledged than it has votes to hear them.
pub data Overbooking { key session: Int, pledged: Int, votes: Int }

// A pledge that's set aside doesn't count.
fn Game.is_pledged_or_on_offer(self, bill: Bill) -> Bool {
  claim result
    == ((any it in @house.pledges { it.standing == :open and it.bill == bill })
      or any offer in @deal { offer.pledge == bill })

  @house.holder_of(bill) is not none or @deal.any(offer => offer.pledge == bill)
}

// The sessions that the vote in hand would leave overbooked, with today's first. On a session's
// last vote, today's bills are left to `would_break`.
pub fn Game.would_overbook(self) -> List<Overbooking> {
  spec is_about_to_pass = @is_work_on_floor and @can_vote() and @forecast().passes()
  spec unheard = if @is_work_on_floor { @paper[..] } else { @paper[1..] }
  claim every it: Overbooking {
    is_today = it.session == @session
      and @vote_number() != 3
      and it.pledged == unheard.count(proposal => @is_pledged_or_on_offer(proposal.bill))
      and it.votes == 3 - @vote_number()
    is_next = it.session == @session + 1
      and it.pledged == @next_bills().count(bill => @is_pledged_or_on_offer(bill))
      and it.votes == 3
    result.has(it)
      == (@stage is :debate
        and not is_about_to_pass
        and (is_today or is_next)
        and it.pledged > it.votes)
  }

  if @stage is not :debate { return [] }
  if @is_work_on_floor and @can_vote() and @forecast().passes() { return [] }

  today = @later_today().count(bill => @is_pledged_or_on_offer(bill))
  next = @next_bills().count(bill => @is_pledged_or_on_offer(bill))

  var found = List<Overbooking>()
  if today > @votes_left - 1 {
    found.push(Overbooking { session: @session, pledged: today, votes: @votes_left - 1 })
  }

  if next > votes_per_session {
    found.push(Overbooking { session: @session + 1, pledged: next, votes: votes_per_session })
  }

  found
}
