// The game in progress, and the Speaker's moves in it.
import ./rules/bills { Bill }
import ./rules/division { Division }
import ./rules/game { Game }
import ./rules/house { Seat }
import ./rules/voting { Offer }
import ./rules/whip

pub var current = Game(1, :lighthouse)

// The vote that the page is showing, which is the one just taken or else the one to come.
pub live shown: Division = if @current.stage is :result(taken) {
  taken
} else {
  @current.forecast()
}

pub fn move_bill(bill: Bill, place: Size) { @current.move_bill(bill, place) }

pub fn take_up(bill: Bill) {
  @current.move_work(false)
  @current.move_bill(bill, 0)
}

pub fn bring_up_work() { whip.bring_up_work(edit @current) }

pub fn shelve_work() { @current.move_work(false) }

pub fn make_offer(seat: Seat, offer: Offer) { @current.make_offer(seat, offer) }

pub fn call_vote() { @current.call_vote() }

pub fn proceed() { @current.proceed() }
