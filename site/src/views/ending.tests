import test_tabs { css }
import ../playing { resume }
import ../rules/bills { Work }
import ../rules/house { House }
import ../rules/members { Interest, Member }
import ../rules/game { last_vote }
import ../rules/samples { farmer }
import ../rules/strategy { career }

with test_tabs

test "the record agrees with a ledger that's kept from the offers and the debts" {
  var called = 0, lost = 0, members = List<Member>()
  game = career(2, each(Work.viaduct, Work.observatory), now => {
    if now.stage is :election(_) {
      for seat, was in members {
        if now.house.members[seat].name != was.name { lost += was.favors }
      }
    } else {
      called += now.deal.count(offer => offer.favor)
      var voted = now
      voted.call_vote()
      members = copy voted.house.members
    }

    false
  })

  left = members.sum(member => Int(member.favors))

  // In this parliament the figures all differ, so no two can be swapped unnoticed.
  expect Set.of([0, called, lost, left]).size == 4
  expect resume(game).texts(css(".record :is(dt, dd)")) == [
    "Favors in all", "{called + lost + left}",
    "Called in", "{called}",
    "Lost at the polls", "{lost}",
    "Never collected", "{left}",
  ]
}

test "a Speaker who had the crowns is told whether the votes were there" {
  (loves, reason) = each(
    (Interest.farms, "for want of a majority"),
    (Interest.books, "for want of one more sitting"),
  )
  member = Member { ..farmer(), loves, likes: :mills, dislikes: :fairs, limit: 2, favors: 1 }
  var game = last_vote(House(List.filled(40, member)), 90)
  game.move_work(true)
  tab = resume(game)
  tab.click("Let it fall")
  tab.click("End the session")
  expect tab.has_text(css(".story"), "The Grand Viaduct stays on paper, {reason}.")
}
