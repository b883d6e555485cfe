import test_tabs { css }
import ../playing { fortune_of, pledge_on_page, press_on_page, resume, take_the_chair }
import ../rules/house { all_seats }
import ../rules/samples { after }
import ../rules/strategy { career }

with test_tabs

test "an election is announced, and the favors of those who lose leave the chamber" {
  before = after(11)
  members = before.house.members
  at_risk = members.filter(member => member.footing != :safe).sum(member => Int(member.favors))

  tab = take_the_chair()
  expect tab.count(css(".omen")) == 0
  press_on_page(tab, 11)
  expect tab.texts(css(".omen")) == [
    "An election follows this session. You have {at_risk} favors on unsafe seats, ringed in red.",
  ]
  expect tab.count(css(".at-risk .coin")) == at_risk
  tab.click("To the polls")

  losers = tab.texts(css(".loser"))
  seats = all_seats().filter(seat => losers.has(members[seat].name))
  lost = seats.sum(seat => Int(members[seat].favors))
  left = before.house.owed() - lost
  expect lost > 1
  expect tab.is_visible(
    "{seats.size} seats change hands. You lose {lost} favors, and are still owed {left}."
  )

  tab.click("Open session 3")
  expect tab.texts(css(".calendar .now")) == ["3"] and tab.is_visible("Session 3 · Vote 1 of 3")
  expect fortune_of(tab)[1] == "{left}" and tab.count(css(".seat .coin")) == left
  for seat in seats { expect tab.count(css("#seat-{seat} .coin")) == 0 }
}

test "each handover shows who sat for that seat, who sits there now, and what was lost" {
  var game = career(2, :observatory, it => it.session == 4 and it.votes_left == 1)
  game.call_vote()
  before = copy game.house.members
  tab = resume(game)
  tab.click("To the polls")
  cards =
    tab.texts(css(".defeats :is(h3, .loser, .successor, .loss)")).chunks(4).map(it => it.join("|"))

  // The chamber's labels say who really sits in the next session.
  tab.click("Open session 5")
  var expected = List<(Int, List<Text>)>()
  for seat in all_seats() {
    label = tab.attribute(css("#seat-{seat}"), "aria-label") else panic("a seat has a label")
    (name, _) = label.cut(':')
    was = before[seat]
    if name == was.name { continue }
    loss = ["Owed you nothing", "1 favor gone", "2 favors gone", "3 favors gone"][was.favors]
    expected.push((-was.favors, [constituency(seat), was.name, name, loss]))
  }

  // The losers owed several different amounts, so the order matters.
  expect Set.of(expected.map(it => it.0)).size >= 3
  expect cards == expected.sorted_by(it => it.0).map(it => it.1.join("|"))
}

test "election night names all the holders of void pledges in one sentence" {
  set_time_limit(120s)
  tab = resume(after(6))
  pledge_on_page(tab, "Cyril Dimmock", "Skittles in Libraries Bill")
  pledge_on_page(tab, "Osric Nuttall", "Dignity of Marrows Bill")
  press_on_page(tab, 6)
  expect tab.texts(css(".interlude > h2")) == ["The people have mumbled"]
  expect tab.is_visible("Your pledges to Osric Nuttall and Cyril Dimmock are void.")
}
