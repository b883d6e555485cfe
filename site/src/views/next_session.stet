// The bills that will be dealt next session, and how today's House stands on each.
import icons { Icon }
import ../rules/game { Game }
import ../rules/whip { margin_without_mood }
import ../words { crowns, signed }
import ./parts { InterestChip, PledgedTo }

pub view NextSession(game: Game) {
  bills = game.next_bills()

  if bills.is_empty() or game.is_work_passed() { return }

  <section class="paper next-session" aria-label="Next session">
    <header class="panel-title"><h2>"Next session"</h2><p>"Ayes less noes today"</p></header>
    <ul>
      for bill in bills {
        margin = margin_without_mood(game, bill)

        <li>
          <h3>{bill.title}</h3>
          <b class="standing" class.vote-aye={margin > 0} class.vote-no={margin <= 0}>
            {signed(margin)}
          </b>
          <p class="tags">
            <InterestChip verb="▲" interest={bill.helps}/>
            <InterestChip verb="▼" interest={bill.hurts}/>
            <span class="revenue"><Icon name={icons.crown}/>{crowns(bill.revenue)}</span>
          </p>
          if game.held == bill {
            <p class="held"><Icon name={icons.square_check}/>"Held over"</p>
          }
          <PledgedTo game={game} bill={bill}/>
        </li>
      }
    </ul>
  </section>
}
