// Small pieces that several panels use.
import icons { Icon }
import ../rules/bills { Bill }
import ../rules/game { Game }
import ../rules/members { Interest }

pub table emblem(interest: Interest) -> icons.Drawing {
  :farms => icons.wheat
  :ships => icons.anchor
  :mills => icons.factory
  :books => icons.book_open
  :fairs => icons.tent
}

pub view InterestChip(verb: Str, interest: Interest) {
  <span class="tag party-{interest.name}">
    <Icon name={emblem(interest)}/>"{verb} {interest.label}"
  </span>
}

// Names the member to whom the bill is pledged, if there is one.
pub view PledgedTo(game: Game, bill: Bill) {
  if game.house.holder_of(bill) is some(seat) {
    <p class="pledged"><Icon name={icons.scroll}/>"Pledged to {game.house.members[seat].name}"</p>
  } else if game.deal.find_where(offer => offer.pledge == bill) is some(seat) {
    <p class="pledged"><Icon name={icons.scroll}/>"On offer to {game.house.members[seat].name}"</p>
  }
}

// Each step of the game puts the next step's button in the same place. So this ignores the second
// half of a double click, and a key that's held down, either of which would throw a vote away.
pub view StepButton(label: Str, is_urged: Bool = true, is_disabled: Bool = false, on.press) {
  <button
    class="step"
    class.urged={is_urged}
    disabled={is_disabled}
    on.click={if event.click_count <= 1 { on.press() }}
    on.keydown={if event.repeat and event.key == "Enter" { event.prevent_default() }}
  >
    {label}
  </button>
}
