// The session's bills, to be put in order.
import icons { Icon }
import extra/sortable { Sortable }
import ../rules/casting { Proposal }
import ../rules/game { Game }
import ../rules/margins { margin_after_this, margin_now }
import ../speaker
import ../words { crowns, favors, signed }
import ./parts { InterestChip, PledgedTo }

pub view OrderPaper(game: Game) {
  <section id="order-paper" class="paper order-paper" tabindex="-1" aria-label="Order paper">
    <header class="panel-title">
      <h2>"Order paper"</h2>
      <p>"{Int(game.votes_left).with_noun("vote", "votes")} left"</p>
    </header>
    <div inert={game.stage is not :debate}>
      <Sortable
        items={game.paper}
        id={proposal => proposal.bill}
        name={proposal => proposal.bill.title}
        label="Bills"
        on.move={speaker.move_bill(value.id, value.to.index)}
      >
        view row(proposal) { <Listing game={game} proposal={proposal}/> }
      </Sortable>
    </div>
  </section>
}

view Listing(game: Game, proposal: Proposal) {
  bill = proposal.bill
  is_debating = game.stage is :debate
  has_floor = is_debating and game.business() == :bill(proposal)
  place = (game.paper.find(proposal) else 0) + Int(game.is_work_on_floor)

  <div class="listing" class.on-floor={has_floor} class.unreached={place >= game.votes_left}>
    <button
      class="plain"
      aria-label="Take up the {bill.title}"
      on.click={speaker.move_bill(bill, 0)}
    >
      {bill.title}
    </button>
    <p class="tags">
      <InterestChip verb="▲" interest={bill.helps}/>
      <InterestChip verb="▼" interest={bill.hurts}/>
    </p>
    <p class="prize">
      <span><Icon name={icons.crown}/>{crowns(bill.revenue)}</span>
      <span><span class="token"></span>{favors(game.house.favors_from(proposal.sponsors))}</span>
    </p>
    <div class="margins">
      if has_floor {
        <p class="eyebrow">"On the floor"</p>
      } else if is_debating {
        <Margin
          when="now"
          margin={margin_now(game, bill)}
          tip="Its margin, unaided, if you take it up now"
        />
        if game.votes_left > 1 and not game.is_work_on_floor {
          <Margin
            when="next"
            margin={margin_after_this(game, bill)}
            tip="Its margin, unaided, if the bill on the floor passes first"
          />
        }
      }
    </div>
    <PledgedTo game={game} bill={bill}/>
  </div>
}

view Margin(when: Str, margin: Int, tip: Literal) {
  <p class="margin" class.vote-aye={margin > 0} class.vote-no={margin <= 0} data-tip={tip}>
    "{when} "<b>{signed(margin)}</b>
  </p>
}
