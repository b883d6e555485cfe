// A line above the floor, which teaches the game in the first session and gives warnings after.
import ../rules/game { Game, ends_in_election, session_count }
import ../rules/great_work { is_work_within_reach }
import ../words { favors }

pub view Clerk(game: Game) {
  if game.is_work_passed() { return }
  if is_work_within_reach(game) {
    <p class="counsel">
      "You have the crowns and the favors to pass the {game.work.title} now."
      if game.session == session_count { " This is the last session." }
    </p>
  } else if game.session == session_count and game.votes_left == 0 {
    <p class="omen">"The last vote has been held, and the {game.work.title} won’t be built."</p>
  } else if game.session == session_count {
    <p class="omen">
      "This is the last session. Pass the {game.work.title}, or be Speaker for life."
    </p>
  } else if ends_in_election(game.session) {
    <p class="omen">
      "An election follows this session. You have {favors(game.house.favors_at_risk())} on unsafe seats, ringed in red."
    </p>
  } else if game.session == 1 {
    <p class="counsel">{lesson(game.vote_number())}</p>
  }
}

table lesson(vote_number: Int) -> Str {
  1    => "Gold coins are favors that you’re owed. Dotted ones are yours if this bill passes."
  2    => "Short of votes? Click a member or use the whip’s list. A project earns a favor too."
  else => "Taxes pay best, but need many favors. Keep the ★ ones for your great work."
}
