// After a session's last vote, the choice of a leftover bill to keep for the next.
import icons { Icon }
import ../rules/bills { Bill }
import ../rules/game { Game }
import ../rules/margins { margin_without_mood }
import ../speaker
import ../words { signed }

pub view HoldOver(game: Game) {
  bills = game.leftovers()

  if bills.is_empty() { return }

  <section class="paper hold-over" aria-label="Hold a bill over">
    <header class="panel-title">
      <h2>"Hold a bill over?"</h2>
      <p>
        if game.held is none { "It’s free" } else { "Untick to undo" }
      </p>
    </header>
    <div class="choices">
      for bill in bills { <Choice game={game} bill={bill}/> }
    </div>
  </section>
}

view Choice(game: Game, bill: Bill) {
  is_held = game.held == bill

  <button
    class="toggle choice"
    aria-pressed={is_held}
    disabled={not game.can_hold_over(bill)}
    on.click={speaker.hold_over(if is_held { none } else { bill })}
  >
    <Icon name={if is_held { icons.square_check } else { icons.square }}/>
    <span><b>{with_margin(game, bill)}</b><small>{terms(game, bill)}</small></span>
  </button>
}

fn terms(game: Game, bill: Bill) -> Text {
  displaced = game.displaced_by(bill)
  if game.house.holder_of(displaced) is some(seat) {
    return "Can’t displace the {displaced.title}, which is pledged to {game.house.members[seat].name}"
  }

  "In place of the {with_margin(game, displaced)}"
}

fn with_margin(game: Game, bill: Bill) -> Text {
  "{bill.title} ({signed(margin_without_mood(game, bill))})"
}
