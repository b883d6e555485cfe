// The business in hand, with whom it helps and hurts, and what else counts on its vote.
import ../blurbs { blurb }
import ../rules/division { Division }
import ../rules/game { Game, votes_per_session }
import ../words { signed }
import ./parts { InterestChip }

pub view Heading(game: Game, division: Division) {
  motion = division.motion

  <header class="business">
    <p class="eyebrow">
      "Session {game.session} · Vote {game.vote_number()} of {votes_per_session}"
    </p>
    <h2>"The {division.business.title()}"</h2>
    <p class="blurb">{blurb(division.business)}</p>
    <p class="tags">
      <InterestChip verb="Helps" interest={motion.helps}/>
      <InterestChip verb="Hurts" interest={motion.hurts}/>
      if motion.burden > 0 {
        <span class="tag">"Unpopular: everyone {signed(-motion.burden)}"</span>
      }
      if motion.mood is some(mood) {
        <span class="tag">"Mood: {mood.cheered.party} +1, {mood.sore.party} −1"</span>
      }
    </p>
  </header>
}
