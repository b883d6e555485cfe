// The middle of the page: the business in hand, the chamber, the count and the vote.
import ../rules/division { Division }
import ../rules/game { Game }
import ./chamber { Chamber }
import ./heading { Heading }
import ./pledge_reports { Settlements }
import ./vote_bar { VoteBar }

pub view Floor(game: Game, division: Division) {
  <section class="floor" aria-label="The floor">
    <Settlements game={game} division={division}/>
    <Heading game={game} division={division}/>
    <div class="diagram">
      <Chamber game={game} division={division}/>
      if game.stage is :result(_) {
        <p class="stamp" class.passed={division.passes()}>
          if division.passes() { "Passed" } else { "Fallen" }
        </p>
      }
    </div>
    <VoteBar game={game} division={division}/>
  </section>
}
