// The House at work: the agenda on the left, the floor in the middle and the lobby on the right.
import ../attention
import ../rules/division { Division }
import ../rules/game { Game, ends_in_election, session_count }
import ../rules/whip { favors_at_risk }
import ../words { favors }
import ./floor { Floor }
import ./member_card { MemberCard }
import ./order_paper { OrderPaper }
import ./whips_list { WhipsList }
import ./work_panel { WorkPanel }

pub view Sitting(game: Game) {
  // This is the vote that was just taken, or else the one to come.
  live shown: Division = if game.stage is :result(taken) { taken } else { game.forecast() }

  <main class="sitting">
    <div class="agenda">
      <OrderPaper game={game}/>
      <WorkPanel game={game}/>
    </div>
    <div class="middle">
      if omen(game) is some(warning) { <p class="omen">{warning}</p> }
      <Floor game={game} division={@shown}/>
    </div>
    <div class="lobby">
      <MemberCard game={game} division={@shown} seat={attention.shown}/>
      if game.stage is :debate { <WhipsList game={game} division={@shown}/> }
    </div>
  </main>
}

fn omen(game: Game) -> Text? {
  if game.is_work_passed() { return none }
  if game.session == session_count {
    return "This is the last session. Pass the {game.work.title}, or be Speaker for life."
  }

  if not ends_in_election(game.session) { return none }
  "An election follows this session. You have {favors(favors_at_risk(game))} on shaky or perilous seats."
}
