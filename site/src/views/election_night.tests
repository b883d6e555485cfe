import test_tabs { css }
import ../playing { drift, fortune_of, take_the_chair }
import ../rules/game { Game }
import ../rules/house { all_seats }

with test_tabs

test "an election is announced, and the favors of those who lose leave the chamber" {
  var before = Game(1, :lighthouse)
  for _ in 0..6 {
    before.proceed()
    before.call_vote()
  }

  members = before.house.members
  at_risk = members.filter(member => member.footing != :safe).sum(member => Int(member.favors))

  tab = take_the_chair()
  expect tab.count(css(".omen")) == 0
  drift(tab, 11)
  expect tab.texts(css(".omen")) == [
    "An election follows this session. You have {at_risk} favors on unsafe seats, ringed in red.",
  ]
  expect tab.count(css(".at-risk .coin")) == at_risk
  tab.click("To the polls")

  losers = tab.texts(css(".loser"))
  seats = all_seats().filter(seat => losers.has(members[seat].name))
  lost = seats.sum(seat => Int(members[seat].favors))
  left = before.house.owed() - lost
  expect lost > 1
  expect tab.is_visible(
    "{seats.size} seats change hands. You lose {lost} favors, and are still owed {left}."
  )

  tab.click("Open session 3")
  expect tab.texts(css(".calendar .now")) == ["3"] and tab.is_visible("Session 3 · Vote 1 of 3")
  expect fortune_of(tab)[1] == "{left}" and tab.count(css(".seat .coin")) == left
  for seat in seats { expect tab.count(css("#seat-{seat} .coin")) == 0 }
}
