// The count and the main button, which stay in sight in any window.
import ../rules/division { Division }
import ../rules/game { Game, ends_in_election }
import ../rules/voting { Tally }
import ../speaker
import ../words { crowns, favors }
import ./parts { StepButton }
import ./pledge_reports { Warnings }

pub view VoteBar(game: Game, division: Division) {
  <div class="vote-bar">
    <Count tally={division.tally()}/>
    <Warnings game={game}/>
    <div class="verdict">
      <p role="status">
        {if game.stage is :debate { outlook(game, division) } else { outcome(game, division) }}
      </p>
      <StepButton
        label={step_label(game, division)}
        is_urged={
          game.stage is not :debate or (division.passes() and game.would_break().is_empty())
        }
        is_disabled={game.shortfall() > 0}
        on.press={if game.stage is :debate { speaker.call_vote() } else { speaker.proceed() }}
      />
    </div>
  </div>
}

// The bar holds only the votes cast, so its middle is the line that a bill has to cross.
view Count(tally: Tally) {
  <div class="count">
    <p class="vote-aye"><b>"{tally.ayes}"</b>" aye"</p>
    <div class="bar" aria-hidden="true">
      <span class="vote-aye" style.flex-grow={tally.ayes}></span>
      <span class="vote-no" style.flex-grow={tally.noes}></span>
    </div>
    <p class="vote-no"><b>"{tally.noes}"</b>" no"</p>
    <p class="vote-abstain">"{tally.abstentions} abstaining"</p>
  </div>
}

fn outlook(game: Game, division: Division) -> Text {
  if game.shortfall() > 0 {
    return "You need {crowns(game.shortfall())} more before this can go to a vote."
  }

  margin = division.tally().margin()
  if margin > 0 { return "As things stand it passes, by {margin}." }
  if margin == 0 { return "It’s a tie, and a tie falls. Move one more member." }
  "It’s {-margin} behind. Win some members over, or take another bill first."
}

fn outcome(game: Game, division: Division) -> Text {
  called = division.favors_called()
  if not division.passes() {
    if called > 0 { return "The bill falls, and takes {favors(called)} with it." }
    broke_a_pledge = game.house.settled_since(division.house).any(it => it.standing == :broken)
    return if broke_a_pledge {
      "The bill falls, and your word is broken."
    } else {
      "The bill falls, unmourned."
    }
  }

  if game.is_work_passed() {
    return "The ayes have it. It will be built, and you may go home."
  }

  gain = division.business.revenue() - division.cost()
  change = if gain < 0 { "loses {crowns(-gain)}" } else { "gains {crowns(gain)}" }
  earned = game.house.earned - division.house.earned
  "The ayes have it. The treasury {change}, and you earn {favors(earned)}."
}

fn step_label(game: Game, division: Division) -> Text {
  if game.stage is :debate {
    return if division.passes() or game.shortfall() > 0 { "Call the vote" } else { "Let it fall" }
  }

  if game.is_work_passed() { return "Resign at last" }
  if game.votes_left > 0 { return "Next bill" }
  if ends_in_election(game.session) { "To the polls" } else { "End the session" }
}
