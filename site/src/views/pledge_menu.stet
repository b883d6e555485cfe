// A button that opens the bills which one member can be pledged.
import widgets/menus
import ../attention
import ../rules/bills { Bill }
import ../rules/game { Game }
import ../rules/house { Seat }
import ../rules/margins { margin_without_mood }
import ../rules/voting { Offer }
import ../speaker
import ../words { signed }

pub view PledgeMenu(game: Game, seat: Seat, children: view(), ...button) {
  live offer = game.deal[seat]
  live bills = game.pledgeable(seat)

  fn choose(pledge: Bill?) {
    speaker.make_offer(seat, Offer { ..@offer, pledge })
    attention.choose(seat)
  }

  <menus.Menu
    popup_label="Pledge to {game.house.members[seat].name}"
    popup_class="pledge-menu"
    class.chosen={@offer.pledge is not none}
    disabled={@bills.is_empty()}
    ...
  >
    view label() { children() }
    for bill in @bills {
      <menus.RadioItem checked={@offer.pledge == bill} on.click={choose(bill)}>
        <span><b>{bill.title}</b><small>{prospects(game, bill)}</small></span>
      </menus.RadioItem>
    }
    if @offer.pledge is not none {
      <menus.MenuItem on.click={choose(none)}>"Take the pledge back"</menus.MenuItem>
    }
  </menus.Menu>
}

fn prospects(game: Game, bill: Bill) -> Text {
  when = if game.next_bills().has(bill) { "Next session" } else { "This session" }
  "{when} · {signed(margin_without_mood(game, bill))}, mood aside"
}
