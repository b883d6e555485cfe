// The game in progress, and the Speaker's moves in it. It's saved after each move, and every tab
// shows the same one.
import json { Json }
import storage
import ./rules/bills { Bill, Work }
import ./rules/game { Game, Seed }
import ./rules/house { Seat }
import ./rules/voting { Offer }
import ./rules/whip

data Chair { game: Game? = none }

Chair is Json

live saved = storage.slot("chair", Chair {})
pub live current = @saved.value.game

pub fn start_game(seed: Seed, work: Work) { @saved.set(Chair { game: Game(seed, work) }) }

pub fn end_game() { @saved.set(Chair {}) }

fn play(move: pure fn(edit Game)) {
  @saved.change(chair => if edit chair.game is some(game) { move(edit game) })
}

pub fn move_bill(bill: Bill, place: Size) { play(game => game.move_bill(bill, place)) }

pub fn take_up(bill: Bill) {
  play(game => {
    game.move_work(false)
    game.move_bill(bill, 0)
  })
}

pub fn bring_up_work() { play(game => whip.bring_up_work(edit game)) }

pub fn shelve_work() { play(game => game.move_work(false)) }

pub fn make_offer(seat: Seat, offer: Offer) { play(game => game.make_offer(seat, offer)) }

pub fn call_vote() { play(game => game.call_vote()) }

pub fn proceed() { play(game => game.proceed()) }
