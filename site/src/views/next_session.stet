// The bills that will be dealt next session, and how today's House stands on each.
import icons { Icon }
import ../rules/game { Game }
import ../rules/margins { margin_without_mood }
import ../words { crowns, signed }
import ./parts { InterestChip, PledgedTo }

// This counts only in a window that's too short to show the whole agenda.
var is_unfolded = false

pub view NextSession(game: Game) {
  bills = game.next_bills()

  // It stays open while a bill can be held over, to show what comes of the choice.
  can_fold = game.leftovers().is_empty()

  if bills.is_empty() or game.is_work_passed() { return }

  <section
    class="paper next-session"
    class.folded={can_fold and not @is_unfolded}
    aria-label="Next session"
  >
    <header class="panel-title">
      <h2>"Next session"</h2>
      <p>"Ayes less noes today"</p>
      if can_fold {
        <button
          class="plain fold"
          aria-expanded={@is_unfolded}
          on.click={@is_unfolded = not @is_unfolded}
        >
          if @is_unfolded {
            <span class="sr-only">"Fold next session away"</span><Icon name={icons.chevron_down}/>
          } else {
            "Show all four"<Icon name={icons.chevron_up}/>
          }
        </button>
      }
    </header>
    <ul>
      for bill in bills {
        margin = margin_without_mood(game, bill)

        <li>
          <h3>{bill.title}</h3>
          <b class="standing" class.vote-aye={margin > 0} class.vote-no={margin <= 0}>
            {signed(margin)}
          </b>
          <p class="tags">
            <InterestChip verb="▲" interest={bill.helps}/>
            <InterestChip verb="▼" interest={bill.hurts}/>
            <span class="revenue"><Icon name={icons.crown}/>{crowns(bill.revenue)}</span>
          </p>
          if game.held == bill {
            <p class="held"><Icon name={icons.square_check}/>"Held over"</p>
          }
          <PledgedTo game={game} bill={bill}/>
        </li>
      }
    </ul>
  </section>
}
