// The middle of the page: the business in hand, the chamber, the count and the vote.
import ../blurbs { blurb }
import ../rules/division { Business, Division }
import ../rules/game { Game, ends_in_election, votes_per_session }
import ../rules/pledges { Pledge }
import ../rules/voting { Tally }
import ../speaker
import ../words { crowns, favors, listed, signed }
import ./chamber { Chamber }
import ./parts { InterestChip, StepButton }

pub view Floor(game: Game, division: Division) {
  <section class="floor" aria-label="The floor">
    <Settlements game={game} division={division}/>
    <Heading game={game} division={division}/>
    <div class="diagram">
      <Chamber game={game} division={division}/>
      if game.stage is :result(_) {
        <p class="stamp" class.passed={division.passes()}>
          if division.passes() { "Passed" } else { "Fallen" }
        </p>
      }
    </div>
    <VoteBar game={game} division={division}/>
  </section>
}

// The count and the main button, which stay in sight in any window.
view VoteBar(game: Game, division: Division) {
  <div class="vote-bar">
    <Count tally={division.tally()}/>
    <Warnings game={game}/>
    <div class="verdict">
      <p role="status">
        {if game.stage is :debate { outlook(game, division) } else { outcome(game, division) }}
      </p>
      <StepButton
        label={step_label(game, division)}
        is_urged={
          game.stage is not :debate or (division.passes() and game.would_break().is_empty())
        }
        is_disabled={game.shortfall() > 0}
        on.press={if game.stage is :debate { speaker.call_vote() } else { speaker.proceed() }}
      />
    </div>
  </div>
}

// They run on in one box, so that as many as three leave a small window room for the chamber.
view Warnings(game: Game) {
  names = game.would_break().map(pledge => game.house.members[pledge.seat].name)
  overbookings = game.would_overbook()

  if names.is_empty() and overbookings.is_empty() { return }

  <div class="warnings">
    if not names.is_empty() {
      <p class="breach" role="alert">
        "This vote breaks your {if names.size == 1 { "pledge" } else { "pledges" }} to {listed(names)}. "
      </p>
    }
    for it in overbookings {
      <p class="overbooking" role="alert">
        "Session {it.session} would have {it.pledged} pledged bills and {it.votes.with_noun("vote", "votes")}. "
      </p>
    }
  </div>
}

// What the vote that was just taken did to the Speaker's pledges. It's at the top, where a small
// screen returns after each press.
view Settlements(game: Game, division: Division) {
  <div class="settlements" aria-live="polite">
    for pledge in game.house.settled_since(division.house) key pledge.seat {
      <p class={pledge.standing.name}>
        <b>"Pledge {pledge.standing.name}. "</b>{settlement(game, pledge)}
      </p>
    }
  </div>
}

fn settlement(game: Game, pledge: Pledge) -> Text {
  name = game.house.members[pledge.seat].name
  if pledge.standing == :kept {
    return "{name} has the {pledge.bill.title}, as you promised."
  }

  loss = if pledge.cancelled == 0 {
    "had no favors to cancel"
  } else {
    "cancels {favors(pledge.cancelled)}"
  }

  "{name} {loss}, and bears a grudge over the {pledge.bill.title}."
}

view Heading(game: Game, division: Division) {
  motion = division.motion

  <header class="business">
    <p class="eyebrow">
      "Session {game.session} · Vote {game.vote_number()} of {votes_per_session}"
    </p>
    <h2>"The {division.business.title()}"</h2>
    <p class="blurb">{blurb(division.business)}</p>
    <p class="tags">
      <InterestChip verb="Helps" interest={motion.helps}/>
      <InterestChip verb="Hurts" interest={motion.hurts}/>
      if motion.burden > 0 {
        <span class="tag">"Unpopular: everyone {signed(-motion.burden)}"</span>
      }
      if motion.mood is some(mood) {
        <span class="tag">"Mood: {mood.cheered.party} +1, {mood.sore.party} −1"</span>
      }
    </p>
  </header>
}

// The bar holds only the votes cast, so its middle is the line that a bill has to cross.
view Count(tally: Tally) {
  <div class="count">
    <p class="vote-aye"><b>"{tally.ayes}"</b>" aye"</p>
    <div class="bar" aria-hidden="true">
      <span class="vote-aye" style.flex-grow={tally.ayes}></span>
      <span class="vote-no" style.flex-grow={tally.noes}></span>
    </div>
    <p class="vote-no"><b>"{tally.noes}"</b>" no"</p>
    <p class="vote-abstain">"{tally.abstentions} abstaining"</p>
  </div>
}

fn outlook(game: Game, division: Division) -> Text {
  if game.shortfall() > 0 {
    return "You need {crowns(game.shortfall())} more before this can go to a vote."
  }

  margin = division.tally().margin()
  if margin > 0 { return "As things stand it passes, by {margin}." }
  if margin == 0 { return "It’s a tie, and a tie falls. Move one more member." }
  "It’s {-margin} behind. Win some members over, or take another bill first."
}

fn outcome(game: Game, division: Division) -> Text {
  called = division.favors_called()
  if not division.passes() {
    if called > 0 { return "The bill falls, and takes {favors(called)} with it." }
    is_mourned = not game.house.settled_since(division.house).is_empty()
    return if is_mourned {
      "The bill falls, and your word is broken."
    } else {
      "The bill falls, unmourned."
    }
  }

  if game.is_work_passed() {
    return "The ayes have it. It will be built, and you may go home."
  }

  gain = division.business.revenue() - division.cost()
  change = if gain < 0 { "loses {crowns(-gain)}" } else { "gains {crowns(gain)}" }
  earned = game.house.earned - division.house.earned
  "The ayes have it. The treasury {change}, and you earn {favors(earned)}."
}

fn step_label(game: Game, division: Division) -> Text {
  if game.stage is :debate {
    return if division.passes() or game.shortfall() > 0 { "Call the vote" } else { "Let it fall" }
  }

  if game.is_work_passed() { return "Resign at last" }
  if game.votes_left > 0 { return "Next bill" }
  if ends_in_election(game.session) { "To the polls" } else { "End the session" }
}
