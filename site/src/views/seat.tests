import test_tabs { css, open_tab }
import ../playing { save_of }
import ../rules/game { game_with }
import ../rules/house { House, all_seats }
import ../rules/members { Member }
import ../rules/samples { farmer }
import ../rules/voting { Offer }

with test_tabs

test "at every seat, a hammer is clear of all the coins and scores" {
  set_time_limit(120s)
  house = House(List.filled(40, Member { ..farmer(), favors: 3 }))
  tab = open_tab("/")
  for seats in all_seats().chunks(3) {
    var game = game_with(house, 99)
    for seat in seats { game.make_offer(seat, Offer { project: true }) }
    tab.store(:local, "chair", save_of(game))

    hammers = tab.bounding_boxes(css(".project, .hammer"))
    marks = tab.bounding_boxes(css(".coin, .plate"))
    expect hammers.size == 2 * seats.size and marks.size == 40 * 4
    for hammer in hammers { expect not marks.any(mark => mark.overlaps(hammer)) }
  }
}
