// The House at work: the agenda on the left, the floor in the middle and the lobby on the right.
import icons { Icon }
import ../attention
import ../rules/division { Division }
import ../rules/game { Game }
import ./clerk { Clerk }
import ./floor { Floor }
import ./gratitude { Gratitude }
import ./hold_over { HoldOver }
import ./member_card { MemberCard }
import ./next_session { NextSession }
import ./order_paper { OrderPaper }
import ./whips_list { WhipsList }
import ./work_panel { WorkPanel }

pub view Sitting(game: Game) {
  // This is the vote that was just taken, or else the one to come.
  live shown: Division = if game.stage is :result(taken) { taken } else { game.forecast() }

  <main class="sitting">
    <HoldOver game={game}/>
    <div class="agenda">
      <div class="today"><OrderPaper game={game}/><WorkPanel game={game}/></div>
      <NextSession game={game}/>
    </div>
    <div class="middle">
      <button class="paper to-order-paper" on.click={go_to_order_paper()}>
        "Go to the order paper"<Icon name={icons.arrow_down}/>
      </button>
      <Clerk game={game}/>
      <Floor game={game} division={@shown}/>
    </div>
    <div class="lobby">
      <MemberCard game={game} division={@shown} seat={attention.shown}/>
      if game.stage is :debate {
        <WhipsList game={game} division={@shown}/>
      } else {
        <Gratitude game={game} division={@shown}/>
      }
    </div>
  </main>
}

// In all but a wide window, the order paper is below the chamber.
fn go_to_order_paper() {
  Window.focus("order-paper")
  Window.scroll_to("order-paper")
}
