import test_tabs { css, open_tab }
import ../playing { pledge_on_page, press_on_page, save_of, seat_named, take_the_chair }
import ../rules/bills { Bill }
import ../rules/house { House, all_seats }
import ../rules/members { Member }
import ../rules/samples { farmer, game_with }
import ../rules/voting { Offer }

with test_tabs

test "at every seat, a hammer is clear of all the coins and scores" {
  set_time_limit(120s)
  house = House(List.filled(40, Member { ..farmer(), favors: 3 }))
  tab = open_tab("/")
  for seats in all_seats().chunks(3) {
    var game = game_with(house, 99)
    for seat in seats { game.make_offer(seat, Offer { project: true }) }
    tab.store(:local, "chair", save_of(game))

    hammers = tab.bounding_boxes(css(".project, .hammer"))
    marks = tab.bounding_boxes(css(".coin, .plate"))
    expect hammers.size == 2 * seats.size and marks.size == 40 * 4
    for hammer in hammers { expect not marks.any(mark => mark.overlaps(hammer)) }
  }
}

test "the chamber and the bills show a pledge from its offer until it's settled, and then a grudge" {
  set_time_limit(120s)
  tab = take_the_chair()
  tab.click("Show all four")
  rosalind = seat_named("Rosalind Pardo")
  pledge_on_page(tab, "Rosalind Pardo", "Sea Serpent Sanctuary Bill")
  expect tab.count(css(".mark")) == 1 and tab.count(css("{rosalind} .mark-offered")) == 1
  expect tab.texts(css(".pledged")) == ["On offer to Rosalind Pardo"]

  press_on_page(tab, 1)
  expect tab.count(css(".mark")) == 1 and tab.count(css("{rosalind} .mark-holder")) == 1
  expect tab.texts(css(".next-session li:first-child .pledged")) == ["Pledged to Rosalind Pardo"]
  press_on_page(tab, 5)
  expect tab.texts(css(".on-floor .pledged")) == ["Pledged to Rosalind Pardo"]
  expect tab.attribute(css(rosalind), "aria-label")
    == "Rosalind Pardo: Aye, owes 1 favor, holds a pledge"

  press_on_page(tab, 2)
  expect tab.count(css(".mark")) == 1 and tab.count(css("{rosalind} .mark-grudge")) == 1
  expect tab.count(css(".pledged")) == 0
  expect tab.attribute(css(rosalind), "aria-label")
    == "Rosalind Pardo: Abstain, owes 0 favors, bears a grudge"
}

test "at every seat, a pledge's badge is clear of all the coins, scores and hammers" {
  set_time_limit(120s)
  house = House(List.filled(40, Member { ..farmer(), loves: :books, favors: 3 }))
  tab = open_tab("/")
  for seats in all_seats().chunks(2) {
    var game = game_with(house, 99)
    for at, seat in seats {
      game.make_offer(seat, Offer { project: true, pledge: [Bill.serpents, Bill.footnotes][at] })
    }

    tab.store(:local, "chair", save_of(game))
    badges = tab.bounding_boxes(css(".patch"))
    others = tab.bounding_boxes(css(".coin, .plate, .project"))
    expect badges.size == 2 and others.size == 40 * 4 + 2
    for badge in badges { expect not others.any(other => other.overlaps(badge)) }
  }
}
