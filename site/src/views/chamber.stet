// The chamber diagram: how each member will vote, and what each one owes.
import widgets/list_keys
import ../attention
import ../rules/division { Division }
import ../rules/game { Game }
import ../seating { Wedge, arc, benches, places, wedges }
import ./monument { Monument }
import ./seat { SeatedMember }

const rim = 430.0

pub view Chamber(game: Game, division: Division) {
  live opinions = division.opinions()
  live seated = places(game.house.members)

  fn walk(event: KeyEvent) {
    move = list_keys.move_for(event.key, :row) else return
    from = @seated.find_where(place => place.seat == attention.chosen)
    to = list_keys.item_after(move, from, @seated.size, :wrap, _ => true) else return
    event.prevent_default()
    attention.choose(@seated[to].seat)
    Window.focus("seat-{@seated[to].seat}")
  }

  <svg
    class="chamber"
    viewBox="-465 -465 930 512"
    role="group"
    aria-label="The chamber"
    on.keydown={walk(event)}
  >
    <Monument
      work={game.work}
      percent={if game.is_work_passed() { 100 } else { game.percent_saved() }}
    />
    for at, bench in benches key at { <path class="bench" d={arc(bench.radius, 0.0, 1.0)}/> }
    for wedge in wedges(game.house.members) { <PartyLabel wedge={wedge}/> }
    for place in @seated {
      <SeatedMember game={game} division={division} place={place} score={@opinions[place.seat]}/>
    }
  </svg>
}

view PartyLabel(wedge: Wedge) {
  <g class="wedge party-{wedge.party.name}">
    <path d={arc(rim, wedge.from + 0.004, wedge.to - 0.004)}/>
    <text y={-rim - 11.0} transform="rotate({90.0 * (wedge.from + wedge.to - 1.0)})">
      "{wedge.party.party} {wedge.size}"
    </text>
  </g>
}
