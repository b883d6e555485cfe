// Holding a leftover bill over to the next session.
part of game

// The result of a session's last vote is showing, and another session is to come.
spec fn Game.is_time_to_hold_over(self) -> Bool {
  @stage is :result(_) and @vote_number() == 3 and @session != 8 and not @is_work_passed()
}

// The bills that went unheard, while it's time to choose one to hold over.
pub fn Game.leftovers(self) -> List<Bill> {
  claim every bill: Bill {
    result.has(bill) == (@is_time_to_hold_over() and @paper.any(it => it.bill == bill))
  }

  is_time =
    @stage is :result(_) and @votes_left == 0 and @session < session_count and not @is_work_passed()
  if is_time { @paper.map(it => it.bill) } else { [] }
}

// The bill of next session's that would never be heard, if this one were held over.
pub fn Game.displaced_by(self, bill: Bill) -> Bill {
  require @session < session_count

  // It's the one of the same kind, or the second if there are two.
  claim bills_for(@seed, @session + 1).last_where(it => it.kind == bill.kind) == result

  bills_after(@seed, @session)[place_for_held(bill.kind)]
}

// An open pledge has to name a bill that's still to be heard, so its bill can't be displaced.
pub fn Game.can_hold_over(self, bill: Bill) -> Bool {
  claim result
    == (@is_time_to_hold_over()
      and @paper.any(it => it.bill == bill)
      and not any it in @house.pledges { it.standing == :open and it.bill == @displaced_by(bill) })

  @leftovers().has(bill) and @house.holder_of(@displaced_by(bill)) is none
}

// Holds this bill over, in place of any that was chosen before. None takes the choice back.
pub fn Game.hold_over(edit self, choice: Bill?) {
  spec is_accepted = if choice is some(bill) {
    old @can_hold_over(bill)
  } else {
    old @is_time_to_hold_over()
  }

  claim @held == (if is_accepted { choice } else { old @held })

  // It's free, so taking it back leaves no trace.
  claim self == Game { ..old self, held: @held }

  is_allowed = if choice is some(bill) { @can_hold_over(bill) } else { not @leftovers().is_empty() }
  if is_allowed { @held = choice }
}
