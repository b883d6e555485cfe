// The game in progress, and the Speaker's moves in it.
import ./rules/bills { Bill, Work }
import ./rules/game { Game, Seed }
import ./rules/house { Seat }
import ./rules/voting { Offer }
import ./rules/whip

pub var current: Game? = none

pub fn take_the_chair(seed: Seed, work: Work) { @current = Game(seed, work) }

pub fn leave_the_chair() { @current = none }

fn play(move: pure fn(edit Game)) {
  if edit @current is some(game) { move(edit game) }
}

pub fn move_bill(bill: Bill, place: Size) { play(game => game.move_bill(bill, place)) }

pub fn take_up(bill: Bill) {
  play(game => {
    game.move_work(false)
    game.move_bill(bill, 0)
  })
}

pub fn bring_up_work() { play(game => whip.bring_up_work(edit game)) }

pub fn shelve_work() { play(game => game.move_work(false)) }

pub fn make_offer(seat: Seat, offer: Offer) { play(game => game.make_offer(seat, offer)) }

pub fn call_vote() { play(game => game.call_vote()) }

pub fn proceed() { play(game => game.proceed()) }
