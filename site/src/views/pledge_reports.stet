// What the Speaker is told about pledges: warnings before a vote, and settlements after it.
import ../rules/division { Division }
import ../rules/game { Game }
import ../rules/pledges { Pledge }
import ../words { favors, pledges_to }

// They run on in one box, so that as many as three leave a small window room for the chamber.
pub view Warnings(game: Game) {
  names = game.would_break().map(pledge => game.house.members[pledge.seat].name)
  overbookings = game.would_overbook()

  if names.is_empty() and overbookings.is_empty() { return }

  <div class="warnings">
    if not names.is_empty() {
      <p class="breach" role="alert">"This vote breaks your {pledges_to(names)}. "</p>
    }
    for it in overbookings {
      <p class="overbooking" role="alert">
        "Session {it.session} would have {it.pledged} pledged bills and {it.votes.with_noun("vote", "votes")}. "
      </p>
    }
  </div>
}

// What the vote that was just taken did to the Speaker's pledges. It's at the top, where a small
// screen returns after each press.
pub view Settlements(game: Game, division: Division) {
  <div class="settlements" aria-live="polite">
    for pledge in game.house.settled_since(division.house) key pledge.seat {
      <p class={pledge.standing.name}>
        <b>"Pledge {pledge.standing.name}. "</b>{settlement(game, pledge)}
      </p>
    }
  </div>
}

fn settlement(game: Game, pledge: Pledge) -> Text {
  name = game.house.members[pledge.seat].name
  if pledge.standing == :kept {
    return "{name} has the {pledge.bill.title}, as you promised."
  }

  loss = if pledge.cancelled == 0 {
    "had no favors to cancel"
  } else {
    "cancels {favors(pledge.cancelled)}"
  }

  "{name} {loss}, and bears a grudge over the {pledge.bill.title}."
}
