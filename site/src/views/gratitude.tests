import test_tabs { css }
import ../playing { pick_member, press_on_page, resume, take_the_chair }
import ../rules/samples { after, seat_of }
import ../rules/voting { Offer }

with test_tabs

test "sponsors and those who got a project send their thanks" {
  tab = take_the_chair()
  tab.click("Call the vote")
  expect tab.texts(css(".thanks b")) == ["Octavia Thrupp", "Hugo Dunnock"]
  tab.click("Next bill")

  // Osric Nuttall pays one favor and owes a new one, which leaves his debt as it was.
  for name in ["Maud Sallow", "Osric Nuttall"] {
    pick_member(tab, name)
    tab.click(css(".call"))
  }

  tab.click(css(".attach"))
  expect tab.count(css(".prospect")) == 5
  tab.click("Call the vote")
  expect tab.texts(css(".thanks span")) == List.filled(5, "+1 favor")
  expect tab.is_visible("Moot Point has a bandstand at last.")
}

test "nobody is grateful for a bill that falls" {
  tab = take_the_chair()
  press_on_page(tab, 3)
  expect tab.count(css(".thanks")) == 0
}

test "a sponsor who also got a project owes two favors" {
  var game = after(2)
  sponsor = game.paper[0].sponsors.first_where(seat => game.house.members[seat].favors == 0)
    else panic("a sponsor should owe nothing")
  for name in ["Maud Sallow", "Osric Nuttall"] {
    game.make_offer(seat_of(game, name), Offer { favor: true })
  }

  game.make_offer(sponsor, Offer { project: true })

  tab = resume(game)
  expect tab.count(css("#seat-{sponsor} .prospect")) == 2
  tab.click("Call the vote")
  expect tab.texts(css(".thanks span")).sorted()
    == ["+1 favor", "+1 favor", "+1 favor", "+2 favors"]
  expect tab.count(css("#seat-{sponsor} .coin")) == 2
}
