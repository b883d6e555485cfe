// The top of the page: how far the parliament has run, and what the Speaker has to spend.
import icons { Icon }
import widgets/dialog
import ../rules/game { Game, ends_in_election, session_count }
import ../speaker
import ./roster { Roster }
import ./standing_orders { StandingOrders }

action start_over() {
  skip if running

  is_sure = await dialog.confirm(
    "Escape by the window?",
    detail: "This parliament will be lost, and every favor in it.",
    accept: "Climb out",
    decline: "Stay in the chair",
    is_destructive: true,
  )
  if is_sure { speaker.abandon_game() }
}

// The question is about the game as it stood, so it's withdrawn if another tab changes that.
task withdraw_question {
  restart on speaker.current

  start_over.stop()
}

pub view Masthead(game: Game) {
  var is_roster_open = false
  var are_rules_open = false

  <header class="masthead">
    <h1>"The Reluctant Speaker"</h1>
    <Calendar game={game}/>
    <dl class="fortune">
      <div><dt>"Treasury"</dt><dd><Icon name={icons.crown}/>"{game.treasury}"</dd></div>
      <div><dt>"Owed to you"</dt><dd><span class="token"></span>"{game.house.owed()}"</dd></div>
    </dl>
    <div class="tools">
      <button on.click={@is_roster_open = true}>"Members"</button>
      <button on.click={@are_rules_open = true}>"Rules"</button>
      <button on.click={start_over()}>"Start over"</button>
    </div>
  </header>
  if @are_rules_open { <StandingOrders on.close={@are_rules_open = false}/> }
  if @is_roster_open { <Roster game={game} on.close={@is_roster_open = false}/> }
}

view Calendar(game: Game) {
  is_polling = game.stage is :election(_)

  <ol class="calendar" aria-label="Sessions">
    for session in 1..=session_count {
      (is_past, is_now) = (session < game.session, session == game.session)
      <li class.past={is_past} class.now={is_now and not is_polling}>"{session}"</li>
      if ends_in_election(session) {
        <li
          class="polls"
          class.past={is_past}
          class.now={is_now and is_polling}
          data-tip="An election follows session {session}"
        >
          <Icon name={icons.vote}/>
          <span class="sr-only">"Election"</span>
        </li>
      }
    }
  </ol>
}
