// The game in progress, and the Speaker's moves in it. It's saved after each move, and every tab
// shows the same one.
import json { Json }
import storage
import ./rules/bills { Bill, Work }
import ./rules/game { Game, Seed }
import ./rules/house { Seat }
import ./rules/voting { Offer }

data Chair { game: Game? = none }

Chair is Json

live saved = storage.slot("chair", Chair {})
pub live current = @saved.value.game

// Every save goes through here. A tab that was frozen may have missed some, and its player meant
// the change for the game on their screen. So such a tab only catches up.
fn change_shown(change: pure fn(edit Game?)) {
  shown = copy @current
  @saved.change(chair => if chair.game == shown { change(edit chair.game) })
}

pub fn start_game(seed: Seed, work: Work) { change_shown((edit game) => game = Game(seed, work)) }

pub fn abandon_game() { change_shown((edit game) => game = none) }

pub fn clear_finished_game() {
  change_shown((edit game) => if game?.stage is some(:retired | :stuck) { game = none })
}

fn play(move: pure fn(edit Game)) {
  change_shown(shown => if edit shown is some(game) { move(edit game) })
}

pub fn move_bill(bill: Bill, place: Size) { play(game => game.move_bill(bill, place)) }

pub fn bring_up_work() { play(game => game.bring_up_work()) }

pub fn shelve_work() { play(game => game.move_work(false)) }

pub fn make_offer(seat: Seat, offer: Offer) { play(game => game.make_offer(seat, offer)) }

pub fn call_vote() { play(game => game.call_vote()) }

pub fn hold_over(choice: Bill?) { play(game => game.hold_over(choice)) }

pub fn proceed() { play(game => game.proceed()) }
