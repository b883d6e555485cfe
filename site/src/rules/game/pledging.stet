// Which bills can be pledged to whom, who has a pledge, and what the vote in hand would make of it.
part of game

// Whether the Speaker may pledge this bill to this member, in place of any that's on offer to them.
pub fn Game.can_pledge(self, seat: Seat, bill: Bill) -> Bool {
  spec is_today = @votes_left >= 2 and @paper.any(it => it.bill == bill)
  spec is_next = @session < 8 and bills_for(@seed, @session + 1).has(bill)
  claim result
    == (@stage is :debate
      and not @is_work_on_floor
      and bill.helps == @house.members[seat].loves
      and not @house.members[seat].has_grudge
      and not (any given in @house.pledges {
        given.standing == :open and (given.seat == seat or given.bill == bill)
      })
      and bill != @paper[0].bill
      and (is_today or is_next)
      and not any other, offer in @deal { other != seat and offer.pledge == bill })

  @would_take_pledge(seat, bill) and (@later_today().has(bill) or @next_bills().has(bill))
}

pub fn Game.pledgeable(self, seat: Seat) -> List<Bill> {
  claim every bill: Bill { result.has(bill) == @can_pledge(seat, bill) }

  @later_bills().filter(bill => @would_take_pledge(seat, bill))
}

// Every condition on a pledge, except that its bill is a later one.
fn Game.would_take_pledge(self, seat: Seat, bill: Bill) -> Bool {
  @stage is :debate
    and not @is_work_on_floor
    and @house.can_pledge(@deal, seat, bill)
    and bill != @paper[0].bill
}

// Where a member stands with the Speaker's word. Only one of these can be true of them at a time.
pub type PledgeStatus = offered(Bill) | holder(Bill) | grudge

pub fn Game.pledge_status(self, seat: Seat) -> PledgeStatus? {
  if @house.members[seat].has_grudge { return :grudge }
  if @house.pledge_to(seat) is some(bill) { return :holder(bill) }
  if @deal[seat].pledge is some(bill) { :offered(bill) } else { none }
}

// What would become of today's bills if the vote were called now.
fn Game.verdict(self) -> Verdict {
  claim every pledge: Pledge { pledge.standing_after(result) == @stated_fate(pledge) }

  heard: Bill? = if @is_work_on_floor { none } else { @paper[0].bill }
  passed = if @forecast().passes() { heard } else { none }
  ended = @paper.map(it => it.bill).filter(bill => heard == bill or @votes_left == 1)
  Verdict { passed, lost: ended.filter(bill => passed != bill) }
}

// What the vote in hand makes of a pledge, as the standing orders explain it.
spec fn Game.stated_fate(self, pledge: Pledge) -> Standing {
  if pledge.standing != :open {
    pledge.standing
  } else if not @is_work_on_floor and @paper[0].bill == pledge.bill {
    if @forecast().passes() { :kept } else { :broken }
  } else if @votes_left == 1 and @paper.any(it => it.bill == pledge.bill) {
    :broken
  } else {
    :open
  }
}
