// How near the great work is, in crowns and in promised votes.
import ../rules/game { Game }
import ../rules/great_work { promises, stars_held }
import ../speaker
import ./parts { InterestChip }

pub view WorkPanel(game: Game) {
  if game.is_work_passed() { return }

  work = game.work
  tally = promises(game).tally()

  <section class="paper work" aria-label="Great work">
    <header class="panel-title"><h2>"The {work.title}"</h2></header>
    <p class="tags">
      <InterestChip verb="▲" interest={work.helps}/>
      <InterestChip verb="▼" interest={work.hurts}/>
    </p>
    <p class="goal"><span>"Saved"</span><b>"{game.treasury} of {work.cost} crowns"</b></p>
    <div class="track"><span class="funds" style.width="{game.percent_saved()}%"></span></div>
    <p class="goal">
      <span>"Promised, mood aside"</span><b>"{tally.ayes} aye to {tally.noes} no"</b>
    </p>
    <div class="track halved">
      <span class="vote-aye" style.flex-grow={tally.ayes}></span>
      <span class="vote-no" style.flex-grow={tally.noes}></span>
    </div>
    <p class="hint">"A favor marked ★ sways this vote. You hold {stars_held(game)}."</p>
    <button
      class="toggle"
      aria-pressed={game.is_work_on_floor}
      disabled={game.stage is not :debate}
      on.click={if game.is_work_on_floor { speaker.shelve_work() } else { speaker.bring_up_work() }}
    >
      if game.is_work_on_floor {
        "Back to the order paper"
      } else if game.treasury < work.cost {
        "Sound out the House"
      } else {
        "Bring it to the floor"
      }
    </button>
  </section>
}
