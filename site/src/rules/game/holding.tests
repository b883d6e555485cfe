import ../bills { Bill }
import ../game { Game }
import ../house { House }
import ../members { Interest, Member }
import ../samples { after, farmer, game_with, pledge, press }

fn paper_of(game: Game) -> List<Bill> { game.paper.map(it => it.bill) }

test "a held bill is dealt in place of next session's tax, pet cause or second measure" {
  (left, dealt) = each(
    (Bill.beards, [Bill.serpents, Bill.footnotes, Bill.bridges, Bill.beards]),
    (Bill.cats, [Bill.serpents, Bill.cats, Bill.bridges, Bill.bunting]),
    (Bill.regattas, [Bill.serpents, Bill.footnotes, Bill.regattas, Bill.bunting]),
  )
  var game = after(0)
  game.move_bill(left, 3)
  press(edit game, 5)
  game.hold_over(left)
  expect game.next_bills() == dealt
  press(edit game, 1)
  expect paper_of(game) == dealt and game.next_bills() == after(6).next_bills()
}

test "only a leftover can be held over, at the last result of sessions 1 to 7" {
  var game = after(0), chances = List<(Int, Bill)>()
  for presses in 0..=51 {
    for bill in Bill.all {
      var tried = copy game
      tried.hold_over(bill)
      if tried != game { chances.push((presses, bill)) }
    }

    press(edit game, 1)
  }

  expect chances.map(it => it.0) == [5, 11, 18, 24, 31, 37, 44]
  expect chances[..3].map(it => it.1) == [:beards, :bunting, :cogs]
}

test "nothing can be held over once the great work has passed on a session's last vote" {
  loves = each(Interest.mills, Interest.fairs)
  member = Member { ..farmer(), loves, dislikes: :farms }
  var game = game_with(House(List.filled(40, member)), 90)
  press(edit game, 4)
  game.move_work(true)
  press(edit game, 1)
  game.hold_over(:fog)
  expect game.is_work_passed() == (loves == :mills)
  expect (game.held is none) == (loves == :mills)
}

test "the choice can be taken back until the Speaker goes on, and not on election night" {
  var game = after(11)
  game.hold_over(:bunting)
  game.hold_over(none)
  expect game == after(11)

  game.hold_over(:bunting)
  press(edit game, 1)
  game.hold_over(none)
  expect game.stage == after(12).stage and game.held == :bunting
}

test "a bill with an open pledge can't be displaced, but one that's pledged beside it is no bar" {
  (name, pledged) = each(("Olive Yeo", Bill.bunting), ("Ravi Jupp", Bill.footnotes))
  var game = after(4)
  pledge(edit game, name, pledged)
  press(edit game, 1)
  game.hold_over(:beards)
  expect (game.held is none) == (pledged == :bunting)
  press(edit game, 1)
  expect paper_of(game).has(pledged) and game.house.pledges[0].standing == :open
}

test "holding a bill over mends no broken pledge, and it can be pledged again once it's dealt" {
  var game = after(0)
  pledge(edit game, "Felix Pocock", :cats)
  game.move_bill(:cats, 3)
  press(edit game, 5)
  game.hold_over(:cats)
  press(edit game, 1)
  pledge(edit game, "Olive Yeo", :cats)
  press(edit game, 1)
  expect game.house.pledges.map(it => (it.bill, it.standing)) == [(:cats, :broken), (:cats, :open)]
}
