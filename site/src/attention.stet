// Which member the page is showing a card for.
import ./rules/game { Game }
import ./rules/house { Seat, all_seats }
import ./speaker

// These are the windows in which site/layout.css has fewer than three columns.
const card_is_below_chamber = "(width < 70rem)"

var picked: Seat? = none
var pointed_at: Seat? = none

// Until someone is picked, it's the Speaker's biggest debtor.
pub live chosen: Seat = @picked else biggest_debtor(speaker.current) else 0

pub live shown: Seat = @pointed_at else @chosen

pub fn choose(seat: Seat?) {
  @picked = seat
  @pointed_at = none
}

// A card that's too tall for the window is shown from its top.
pub fn show_card(seat: Seat) {
  choose(seat)
  if Window.matches_media(card_is_below_chamber) { Window.scroll_into_view("member-card") }
}

// Only a pointer that moves calls this, since `show_card` can scroll a member under one at rest.
pub fn point_at(seat: Seat?) { @pointed_at = seat }

fn biggest_debtor(game: Game?) -> Seat? {
  members = (try game).house.members
  all_seats().max_by(seat => members[seat].favors)
}
