// One member in the chamber diagram, with their opinion, their debts and what they've been offered.
import icons { Icon }
import ../attention
import ../rules/division { Division }
import ../rules/game { Game, PledgeStatus, ends_in_election }
import ../rules/great_work { has_star }
import ../rules/members { max_favors }
import ../rules/voting { vote_for }
import ../seating { Place }
import ../words { favors, signed }
import ./portrait { Portrait }

table spoken(status: PledgeStatus?) -> Str {
  some(:offered(_)) => ", is offered a pledge"
  some(:holder(_))  => ", holds a pledge"
  some(:grudge)     => ", bears a grudge"
  none              => ""
}

// The vote comes from `division`. The coins come from the game, so new ones appear with a result.
// The hammer is high on the left, where no neighbor's coins or score can reach it.
pub view SeatedMember(game: Game, division: Division, place: Place, score: Int) {
  seat = place.seat
  member = game.house.members[seat]
  vote = vote_for(score)
  status = game.pledge_status(seat)

  <g
    id="seat-{seat}"
    class="seat vote-{vote.name}"
    class.called={division.deal[seat].favor}
    class.at-risk={ends_in_election(game.session) and member.footing != :safe}
    class.divided={game.stage is :result(_)}
    transform="translate({place.spot.x()} {place.spot.y()})"
    role="button"
    tabindex={if seat == attention.chosen { 0 } else { -1 }}
    aria-label="{member.name}: {vote.label}, owes {favors(member.favors)}{spoken(status)}"
    on.click={attention.show_card(seat)}
    on.keydown.enter={attention.choose(seat)}
    on.pointermove={attention.point_at(seat)}
    on.pointerleave={attention.point_at(none)}
  >
    <circle
      class="halo"
      class.lit={seat == attention.shown}
      r={if status is none { 35 } else { 39 }}
    />
    <g class="figure" style.animation-delay="{place.spot.turn / 2.0}s">
      <Portrait member={member} vote={vote}/>
    </g>
    if status is some(shown) { <Badge status={shown}/> }
    <rect class="plate" x="-17" y="20" width="34" height="21" rx="10"/>
    <text class="score" y="36.5">{signed(score)}</text>
    <Coins game={game} place={place}/>
    if division.deal[seat].project {
      <circle class="project" cx="-17" cy="-12" r="11.5"/>
      <g class="hammer" transform="translate(-25.4 -20.4) scale(0.7)">
        <Icon name={icons.hammer}/>
      </g>
    }
  </g>
}

// The badge is square, where coins and hammers are round, and sits below the hammer. The ring can
// be seen on a phone, where the badge is tiny.
view Badge(status: PledgeStatus) {
  <g
    class="mark"
    class.mark-offered={status is :offered(_)}
    class.mark-holder={status is :holder(_)}
    class.mark-grudge={status is :grudge}
  >
    <circle class="ring" r="31" pathLength="24"/>
    <rect class="patch" x="-29" y="1" width="20" height="17.5" rx="2"/>
    <g transform="translate(-26.5 2.2) scale(0.63)">
      <Icon name={if status is :grudge { icons.zap } else { icons.scroll }}/>
    </g>
  </g>
}

// A solid coin is a favor that's owed, and a dotted one is a favor that this bill would earn.
view Coins(game: Game, place: Place) {
  offer = game.deal[place.seat]
  held = game.house.members[place.seat].favors - Int(offer.favor)
  is_called_for_work = game.is_work_on_floor and offer.favor
  is_sponsor = game.stage is :debate and game.business().sponsors().has(place.seat)

  for coin in reverse held..min(held + Int(is_sponsor) + Int(offer.project), max_favors) {
    <g class="prospect" transform="translate(25 {12 - 15 * coin})">
      <circle class="blank" r="10.5"/>
      <circle class="dots" r="6.8" pathLength="8"/>
    </g>
  }
  for coin in reverse 0..held {
    <circle class="coin" cx="25" cy={12 - 15 * coin} r="10.5"/>
  }
  if (held > 0 or is_called_for_work) and has_star(game, place.seat) {
    <path class="star" class.bare={held == 0} d="M25 4.5 L29.4 18 L17.9 9.7 H32.1 L20.6 18Z"/>
  }
}
