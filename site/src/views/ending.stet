// The last screen: retirement or the chair for life, and the record of how it came about.
import ../rules/game { Game }
import ../rules/great_work { promises }
import ../rules/pledges { Standing }
import ../speaker
import ../words { crowns }
import ./monument { Postcard }
import ./parts { StepButton }
import ./the_speaker { TheSpeaker }

pub view Ending(game: Game) {
  is_free = game.is_work_passed()

  <main class="interlude">
    <div class="souvenir">
      <Postcard work={game.work} percent={if is_free { 100 } else { 0 }}/>
      <div class="sitter"><TheSpeaker is_free={is_free}/></div>
    </div>
    <p class="eyebrow">"Parliament No. {game.seed}"</p>
    <h2>
      if is_free { "You may go home" } else { "Speaker for life" }
    </h2>
    <p class="story">{epitaph(game)}</p>
    <StepButton label="Get dragged back in" on.press={speaker.clear_finished_game()}/>
    <dl class="record">
      <div><dt>"Favors in all"</dt><dd>"{game.house.earned}"</dd></div>
      <div><dt>"Called in"</dt><dd>"{game.house.redeemed}"</dd></div>
      <div><dt>"Lost at the polls"</dt><dd>"{game.house.lapsed}"</dd></div>
      <div><dt>"Cancelled"</dt><dd>"{game.house.cancelled}"</dd></div>
      <div><dt>"Never collected"</dt><dd>"{game.house.owed()}"</dd></div>
    </dl>
    <dl class="pledges">
      <div><dt>"Pledges in all"</dt><dd>"{game.house.pledges.size}"</dd></div>
      for standing in Standing.all {
        <div>
          <dt>{standing.label}</dt>
          <dd>"{game.house.pledges.count(pledge => pledge.standing == standing)}"</dd>
        </div>
      }
    </dl>
    if not game.acts.is_empty() {
      <h3 class="eyebrow">"Also now the law, thanks to you"</h3>
      <ul class="tags acts">
        for at, act in game.acts key at {
          <li class="tag party-{act.helps.name}">{act.title.replace(" Bill", " Act")}</li>
        }
      </ul>
    }
  </main>
}

fn epitaph(game: Game) -> Text {
  work = game.work
  if game.is_work_passed() {
    return "The {work.title} passed in session {game.session}. Forty members now recall that it was their idea. You miss the opening, being busy with your tomatoes."
  }

  "The {work.title} stays on paper, {excuse(game)}. The House, unanimous for once, has the wig sewn on."
}

fn excuse(game: Game) -> Text {
  if game.treasury < game.work.cost { return "{crowns(game.work.cost - game.treasury)} short" }
  if promises(game).passes() { "for want of one more sitting" } else { "for want of a majority" }
}
