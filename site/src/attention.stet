// Which member the page is showing a card for.
import ./rules/game { Game }
import ./rules/house { Seat, all_seats }
import ./speaker

var picked: Seat? = none
var pointed_at: Seat? = none

// Until someone is picked, it's the Speaker's biggest debtor.
pub live chosen: Seat = @picked else biggest_debtor(speaker.current) else 0

pub live shown: Seat = @pointed_at else @chosen

pub fn choose(seat: Seat?) {
  @picked = seat
  @pointed_at = none
}

// On a phone the card is below the chamber, where the vote bar would hide its buttons.
pub fn show_card(seat: Seat) {
  choose(seat)
  if Window.matches_media("(width < 42rem)") { Window.scroll_into_view("member-card") }
}

pub fn point_at(seat: Seat?) { @pointed_at = seat }

fn biggest_debtor(game: Game?) -> Seat? {
  members = (try game).house.members
  all_seats().max_by(seat => members[seat].favors)
}
