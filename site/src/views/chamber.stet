// The chamber diagram: how each member will vote, and what each one owes.
import ../rules/division { Division }
import ../rules/game { Game }
import ../rules/members { Member }
import ../rules/voting { Offer, vote_for }
import ../seating { Place, Wedge, arc, benches, places, wedges }
import ../words { favors, signed }
import ./portrait { Portrait }

const rim = 430.0

// The votes come from `division`. The coins come from the game, so new ones appear with a result.
pub view Chamber(game: Game, division: Division) {
  live opinions = division.opinions()

  <svg
    class="chamber"
    class.divided={game.stage is :result(_)}
    viewBox="-465 -465 930 512"
    role="group"
    aria-label="The chamber"
  >
    for at, bench in benches key at { <path class="bench" d={arc(bench.radius, 0.0, 1.0)}/> }
    for wedge in wedges(division.house.members) { <PartyLabel wedge={wedge}/> }
    for place in places(division.house.members) {
      <SeatedMember
        place={place}
        member={game.house.members[place.seat]}
        score={@opinions[place.seat]}
        offer={game.deal[place.seat]}
      />
    }
  </svg>
}

view PartyLabel(wedge: Wedge) {
  <g class="wedge party-{wedge.party.name}">
    <path d={arc(rim, wedge.from + 0.004, wedge.to - 0.004)}/>
    <text y={-rim - 11.0} transform="rotate({90.0 * (wedge.from + wedge.to - 1.0)})">
      "{wedge.party.party} {wedge.size}"
    </text>
  </g>
}

view SeatedMember(place: Place, member: Member, score: Int, offer: Offer) {
  live vote = vote_for(score)

  <g
    class="seat vote-{@vote.name}"
    data-seat={place.seat}
    transform="translate({place.spot.x()} {place.spot.y()})"
    role="img"
    aria-label="{member.name}: {@vote.label}, owes {favors(member.favors)}"
  >
    <g class="figure" style.animation-delay="{place.spot.turn / 2.0}s">
      <Portrait member={member} vote={@vote}/>
    </g>
    <rect class="plate" x="-16" y="21" width="32" height="19" rx="9"/>
    <text class="score" y="36">{signed(score)}</text>
    for coin in 0..member.favors - Int(offer.favor) {
      <circle class="coin" cx="28" cy={12 - 13 * coin} r="9"/>
    }
  </g>
}
