// The viaduct helps mills and hurts farms. Seats 0 to 18 are farmers, who score −5 on it. Seats 19
// to 39 love books and like mills, so they score −1, and a favor would make that +1.
import ./house { House }
import ./members { Favors }
import ./samples { farmer, game_with }

fn viaduct_game(debtors: Int, treasury: Int) -> Game {
  scholar = Member { ..farmer(), loves: :books, likes: :mills, dislikes: :fairs, limit: 2 }
  members = List.filled_by(seat_count, seat => {
    if seat < 19 {
      Member { ..farmer(), favors: 1 }
    } else {
      Member { ..scholar, favors: Favors(Int(seat < 19 + debtors)) }
    }
  })

  game_with(House(members), treasury)
}

test "the work is within reach only with the crowns, and favors enough for a majority" {
  expect is_work_within_reach(viaduct_game(21, 90))
  expect not is_work_within_reach(viaduct_game(21, 89))
  expect not is_work_within_reach(viaduct_game(20, 90))
}

test "bringing up the work calls every favor that changes a vote, and no other" {
  var game = viaduct_game(5, 0)
  game.bring_up_work()
  expect all_seats().filter(seat => game.deal[seat] != Offer {}) == [19, 20, 21, 22, 23]
}
