// Who lost their seat, and what they took with them.
import icons { Icon }
import ../rules/bills { Bill }
import ../rules/election { Defeat }
import ../rules/game { Game }
import ../rules/members { Member }
import ../speaker
import ../words { constituency, favors, pledges_to }
import ./parts { StepButton }
import ./portrait { Cameo }

pub view ElectionNight(game: Game, defeats: [Defeat]) {
  lost = defeats.sum(defeat => Int(defeat.loser.favors))
  voided = defeats.filter(defeat => defeat.voided(game.house) is not none)

  <main class="interlude">
    <p class="eyebrow">"Election night"</p>
    <h2>{headline(lost)}</h2>
    <p class="story">
      "{defeats.size.with_noun("seat changes", "seats change")} hands. You lose {favors(lost)}, and are still owed {game.house.owed()}."
    </p>
    if not voided.is_empty() { <p class="story">{void_notice(voided)}</p> }
    <StepButton label="Open session {game.session + 1}" on.press={speaker.proceed()}/>
    <ul class="defeats">
      for at, defeat in defeats.sorted_by(defeat => -defeat.loser.favors) {
        <li
          class="paper"
          class.debtor={defeat.loser.favors > 0}
          style.animation-delay="{80 * at}ms"
        >
          <Handover
            defeat={defeat}
            successor={game.house.members[defeat.seat]}
            voided={defeat.voided(game.house)}
          />
        </li>
      }
    </ul>
  </main>
}

view Handover(defeat: Defeat, successor: Member, voided: Bill?) {
  <h3>{constituency(defeat.seat)}</h3>
  <p class="loser"><Cameo member={defeat.loser} vote={:no}/>{defeat.loser.name}</p>
  <p><Icon name={icons.arrow_right}/><span class="sr-only">"loses to"</span></p>
  <p class="successor"><Cameo member={successor} vote={:aye}/>{successor.name}</p>
  <p class="loss">
    for _coin in 0..defeat.loser.favors { <span class="token"></span> }
    if defeat.loser.favors > 0 { "{favors(defeat.loser.favors)} gone" } else { "Owed you nothing" }
  </p>
  if voided is some(bill) { <p class="void"><b>"Pledge void: "</b>{bill.title}</p> }
}

fn void_notice(defeats: [Defeat]) -> Text {
  names = defeats.map(defeat => defeat.loser.name)
  "Your {pledges_to(names)} {if names.size == 1 { "is" } else { "are" }} void."
}

table headline(favors_lost: Int) -> Str {
  0     => "Nobody you’ll miss"
  1..=3 => "The people have mumbled"
  4..=7 => "The people have spoken, unfortunately"
  else  => "A very bad night for creditors"
}
