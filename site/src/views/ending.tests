import test_tabs { BrowserTab, css }
import ../playing { count_of, pledge_on_page, press_on_page, resume, seat_named, take_the_chair }
import ../rules/bills { Work }
import ../rules/house { House }
import ../rules/members { Interest, Member }
import ../rules/samples { after, farmer, game_with, last_vote, pledge, press, seat_of }
import ../rules/strategy { career }

with test_tabs

test "the record agrees with a ledger that's kept from the offers and the debts" {
  var called = 0, lost = 0, members = List<Member>()
  game = career(2, each(Work.viaduct, Work.observatory), now => {
    if now.stage is :election(_) {
      for seat, was in members {
        if now.house.members[seat].name != was.name { lost += was.favors }
      }
    } else {
      called += now.deal.count(offer => offer.favor)
      var voted = now
      voted.call_vote()
      members = copy voted.house.members
    }

    false
  })

  left = members.sum(member => Int(member.favors))

  // In this parliament the figures all differ, so no two can be swapped unnoticed.
  expect Set.of([0, called, lost, left]).size == 4
  expect resume(game).texts(css(".record :is(dt, dd)")) == [
    "Favors in all", "{called + lost + left}",
    "Called in", "{called}",
    "Lost at the polls", "{lost}",
    "Cancelled", "0",
    "Never collected", "{left}",
  ]
}

test "a Speaker who had the crowns is told whether the votes were there" {
  (loves, reason) = each(
    (Interest.farms, "for want of a majority"),
    (Interest.books, "for want of one more sitting"),
  )
  member = Member { ..farmer(), loves, likes: :mills, dislikes: :fairs, limit: 2, favors: 1 }
  var game = last_vote(House(List.filled(40, member)), 90)
  game.move_work(true)
  tab = resume(game)
  tab.click("Let it fall")
  tab.click("End the session")
  expect tab.has_text(css(".story"), "The Grand Viaduct stays on paper, {reason}.")
}

fn figures(tab: BrowserTab, list: Str) -> Text { tab.texts(css("{list} :is(dt, dd)")).join(" ") }

test "a pledge whose holder loses office is void, and its bill then falls at no cost" {
  set_time_limit(120s)
  tab = take_the_chair()
  press_on_page(tab, 6)
  pledge_on_page(tab, "Cyril Dimmock", "Skittles in Libraries Bill")
  pledge_on_page(tab, "Abel Vane", "Dignity of Marrows Bill")
  expect count_of(tab) == "20 aye, 19 no, 1 abstaining"

  press_on_page(tab, 6)
  expect tab.is_visible("Your pledge to Cyril Dimmock is void.")
  expect tab.texts(css(".void")) == ["Pledge void: Skittles in Libraries Bill"]
  expect tab.texts(css("li:has(.void) .loser")) == ["Cyril Dimmock"]

  press_on_page(tab, 1)
  expect tab.texts(css(".pledged")) == ["Pledged to Abel Vane"]
  expect count_of(tab) == "17 aye, 18 no, 5 abstaining" and tab.count(css(".breach")) == 0
  press_on_page(tab, 2)
  expect count_of(tab) == "19 aye, 15 no, 6 abstaining" and tab.count(css(".mark-grudge")) == 0

  // The next election doesn't report it again.
  press_on_page(tab, 10)
  expect tab.is_visible("Election night") and not tab.has_text(css("main"), "void")
  press_on_page(tab, 26)
  expect figures(tab, ".pledges") == "Pledges in all 2 Kept 1 Broken 0 Void 1 Still open 0"
  expect figures(tab, ".record").contains("Cancelled 0 ")
}

test "a broken pledge outlasts its holder, and cancelled favors are counted apart from lost ones" {
  set_time_limit(120s)
  tab = take_the_chair()
  pledge_on_page(tab, "Maud Sallow", "Sea Serpent Sanctuary Bill")
  expect count_of(tab) == "20 aye, 16 no, 4 abstaining"
  press_on_page(tab, 11)
  expect tab.count(css("{seat_named("Maud Sallow")} .mark-grudge")) == 1
  press_on_page(tab, 1)
  expect tab.has_text(css(".defeats"), "Maud Sallow") and not tab.has_text(css("main"), "void")
  press_on_page(tab, 1)
  vacated = seat_of(after(0), "Maud Sallow")
  expect tab.count(css("#seat-{vacated}{seat_named("Bridget Snell")}")) == 1
  expect tab.count(css(".mark")) == 0

  press_on_page(tab, 38)
  expect figures(tab, ".pledges") == "Pledges in all 1 Kept 0 Broken 1 Void 0 Still open 0"
  expect figures(tab, ".record")
    == "Favors in all 35 Called in 0 Lost at the polls 10 Cancelled 1 Never collected 24"
  tab.resize(320, 640)
  button = tab.bounding_box(css(".step"))
  expect not tab.overflows_horizontally(css("html")) and button.y + button.height <= 640.0
}

test "a Speaker who resigns before a pledged bill is due leaves the pledge open" {
  miller = Member { ..farmer(), loves: :mills, dislikes: :farms }
  var game = game_with(House(List.filled(40, miller)), 90)
  pledge(edit game, "Ada Furrow", :hens)
  press(edit game, 2)
  game.move_work(true)
  press(edit game, 2)
  tab = resume(game)
  expect tab.is_visible("You may go home")
  expect figures(tab, ".pledges") == "Pledges in all 1 Kept 0 Broken 0 Void 0 Still open 1"
}
