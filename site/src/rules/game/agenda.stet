// What has the floor, which bills come after it, and the moves that change their order.
part of game

pub fn Game.business(self) -> Business {
  claim if @is_work_on_floor { result == :work(@work) } else { result == :bill(@paper[0]) }

  if @is_work_on_floor { :work(@work) } else { :bill(@paper[0]) }
}

// The bills that will be dealt in the session after this one.
fn bills_after(seed: Seed, session: Session, held: Bill? = none) -> List<Bill> {
  claim never panics

  if session == session_count { [] } else { bills_for(seed, session + 1, held: held) }
}

pub fn Game.next_bills(self) -> List<Bill> {
  claim result.size == (if @session == 8 { 0 } else { 4 })

  // A held bill takes the place of the one that it was said to displace, and no other changes.
  claim if @session < 8 {
    every at, dealt in bills_for(@seed, @session + 1) {
      result[at]
        == (if @held is some(bill) and dealt == @displaced_by(bill) { bill } else { dealt })
    }
  }

  bills_after(@seed, @session, held: @held)
}

// Today's bills that could still be heard after the vote in hand. A vote on the great work hears no
// bill, and a session's last vote leaves time for none.
fn Game.later_today(self) -> List<Bill> {
  if @votes_left <= 1 { return [] }
  waiting = if @is_work_on_floor { @paper[..] } else { @paper[1..] }
  waiting.map(it => it.bill)
}

// All the bills in sight that could be heard after the vote in hand, with today's first.
pub fn Game.later_bills(self) -> List<Bill> { @later_today() + @next_bills() }

spec fn Game.offers_on_first_bill(self) -> Deal {
  if @is_work_on_floor { @set_aside } else { @deal }
}

// A deal is made for one bill, so it's dropped if another comes to first place.
pub fn Game.move_bill(edit self, bill: Bill, place: Size) {
  claim never panics
  spec can_move =
    old (@stage is :debate and place < @paper.size and @paper.any(it => it.bill == bill))
  claim is_permutation(@paper, old @paper)
  claim if can_move { @paper[place].bill == bill } else { self == old self }

  // A bill that's put first has the floor. Other moves leave the great work where it is.
  claim if can_move { @is_work_on_floor == (old @is_work_on_floor and place != 0) }

  // The other bills keep their order.
  claim if can_move and old @paper.find_where(it => it.bill == bill) is some(was) {
    @paper.without(place) == old @paper.without(was)
  }

  claim if @paper[0].bill == old @paper[0].bill {
    @offers_on_first_bill() == old @offers_on_first_bill()
  } else {
    @offers_on_first_bill() == no_deal()
  }

  claim if @is_work_on_floor { @deal == old @deal }

  if @stage is not :debate or place >= @paper.size { return }
  from = @paper.find_where(proposal => proposal.bill == bill) else return
  first = @paper[0].bill
  moved = @paper.remove(from)
  @paper.insert(place, moved)
  if @paper[0].bill != first {
    if @is_work_on_floor { @set_aside = no_deal() } else { @deal = no_deal() }
  }

  if place == 0 { @move_work(false) }
}

// Gives the floor to the great work, or back to the order paper. It can be put there before it's
// paid for, to see how the House stands.
pub fn Game.move_work(edit self, is_on_floor: Bool) {
  claim never panics
  claim @paper == old @paper
  claim if @stage is :debate { @is_work_on_floor == is_on_floor }
  claim if @is_work_on_floor == old @is_work_on_floor { self == old self }

  // The bill keeps its offers, and the great work starts with none each time.
  claim @offers_on_first_bill() == old @offers_on_first_bill()
  claim if @is_work_on_floor and not old @is_work_on_floor { @deal == no_deal() }

  if @stage is not :debate or @is_work_on_floor == is_on_floor { return }
  @is_work_on_floor = is_on_floor
  if is_on_floor {
    @set_aside = replace(edit @deal, no_deal())
  } else {
    @deal = replace(edit @set_aside, no_deal())
  }
}

// Gives the great work the floor, with every favor on offer that would change a vote.
pub fn Game.bring_up_work(edit self) {
  claim @house == old @house and @treasury == old @treasury
  claim @stage == old @stage and @votes_left == old @votes_left
  claim if @stage is :debate { @is_work_on_floor } else { self == old self }
  claim @paper == old @paper
  claim if not old @is_work_on_floor { @set_aside == old @deal }

  @move_work(true)
  motion = @forecast().motion
  for seat in all_seats() {
    offer = Offer { favor: true }
    if swing(@house.members[seat], motion, offer) > 0 { @make_offer(seat, offer) }
  }
}

// Sounding out the House and going straight back, by the button or by the bill's name, leaves the
// game exactly as it was.
pub proof fn sounding_out_changes_nothing(game: Game, is_by_name: Bool) {
  require not game.is_work_on_floor
  claim after_sounding_out(game, is_by_name) == game
}

spec fn after_sounding_out(game: Game, is_by_name: Bool) -> Game {
  var tried = copy game
  tried.bring_up_work()
  if is_by_name { tried.move_bill(game.paper[0].bill, 0) } else { tried.move_work(false) }
  tried
}
