// The notes that reach the chair after a bill passes, one from each member who's newly in debt.
import ../rules/division { Division }
import ../rules/game { Game }
import ../rules/house { Seat, all_seats }
import ../words { constituency, favors }
import ./portrait { Cameo }

const compliments: List<Text> = [
  "I shan’t forget this. I shall try, but I shan’t.",
  "Eleven years I’ve waited for that bill.",
  "I always said you weren’t as bad as they said.",
  "If you ever need anything small, do ask.",
  "Mother will be so proud.",
  "We are naming the next dog after you.",
  "I take back most of my speech.",
]

pub view Gratitude(game: Game, division: Division) {
  grateful = all_seats().filter(seat => earned_from(game, division, seat) > 0)

  if grateful.is_empty() { return }

  <section class="paper" aria-label="Notes of thanks">
    <header class="panel-title"><h2>"Notes of thanks"</h2></header>
    <ul class="thanks">
      for seat in grateful {
        <li>
          <Cameo member={game.house.members[seat]} vote={:aye}/>
          <p><b>{game.house.members[seat].name}</b><q>{note(game, division, seat)}</q></p>
          <span>"+{favors(earned_from(game, division, seat))}"</span>
        </li>
      }
    </ul>
  </section>
}

fn earned_from(game: Game, division: Division, seat: Seat) -> Int {
  left = division.house.members[seat].favors - Int(division.deal[seat].favor)
  game.house.members[seat].favors - left
}

fn note(game: Game, division: Division, seat: Seat) -> Text {
  if division.deal[seat].project and division.house.members[seat].wish is some(project) {
    return "{constituency(seat)} has {project.label} at last."
  }

  compliments[(seat + game.acts.size) % compliments.size]
}
