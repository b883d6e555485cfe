// Everyone whose vote can be changed on this bill, each a click away.
import widgets/tabs
import ../attention
import ../rules/division { Division }
import ../rules/game { Game, max_projects }
import ../rules/great_work { has_star }
import ../rules/house { Seat }
import ../rules/members { Member }
import ../rules/voting { Vote }
import ../rules/whip { Lead, Means, Waverer, leads, waverers }
import ../speaker
import ../words { crowns, favors }
import ./pledge_menu { PledgeMenu }
import ./portrait { Cameo }

table Tab  | label: Str | if_none: Str {
  favors   | "Favors"   | "None of your debtors can be moved on this. Pass a few bills, and their sponsors will owe you."
  projects | "Projects" | "No project that you can afford would change a vote."
  both     | "Both"     | "There’s nobody within your means who needs both."
  pledges  | "Pledges"  | "No pledge that you can give on this would change a vote."
}

type Row = lead(Lead) | waverer(Waverer)

fn Row.seat(self) -> Seat {
  match self {
    :lead(lead) => lead.seat
    :waverer(waverer) => waverer.seat
  }
}

pub view WhipsList(game: Game, division: Division) {
  var selected = Tab.favors
  live affordable = leads(division).filter(lead => lead.cost <= game.treasury)
  live wavering = waverers(game)
  live rows = rows_in(@selected)

  fn rows_in(tab: Tab) -> List<Row> {
    match tab {
      :favors => rows_for(:favor)
      :projects => rows_for(:project)
      :both => rows_for(:both)
      :pledges => @wavering.map(waverer => Row.waverer(waverer))
    }
  }

  fn rows_for(means: Means) -> List<Row> {
    @affordable.filter(lead => lead.means == means).map(lead => Row.lead(lead))
  }

  <section class="paper whip" aria-label="Whip’s list">
    <header class="panel-title"><h2>"Whip’s list"</h2><p>"Who can be moved"</p></header>
    <tabs.Tabs
      id="means"
      aria-label="Means"
      items={Tab.all}
      selected={@selected}
      on.select={@selected = value}
    >
      view label(tab) { "{tab.label} {rows_in(tab).size}" }
    </tabs.Tabs>
    <tabs.Panel id="means" class="leads" key={@selected}>
      if @rows.is_empty() { <p class="nobody">{@selected.if_none}</p> }
      for row in @rows key row.seat() {
        match row {
          :lead(lead) => <LeadButton game={game} lead={lead}/>
          :waverer(waverer) => <WavererButton game={game} waverer={waverer}/>
        }
      }
    </tabs.Panel>
    <p class="stake">{stake(division)}</p>
  </section>
}

view LeadButton(game: Game, lead: Lead) {
  is_taken = lead.is_taken(game.deal)
  toggled = lead.toggled(game.deal)

  <button
    class="toggle lead"
    aria-pressed={is_taken}
    disabled={game.refusal(lead.seat, toggled) is not none}
    on.click={
      speaker.make_offer(lead.seat, toggled)
      attention.choose(lead.seat)
    }
    on.pointermove={attention.point_at(lead.seat)}
    on.pointerleave={attention.point_at(none)}
  >
    <RowContent
      member={game.house.members[lead.seat]}
      from={lead.from}
      to={lead.to}
      is_taken={is_taken}
      is_starred={has_star(game, lead.seat)}
      note={terms(game, lead)}
    />
  </button>
}

view WavererButton(game: Game, waverer: Waverer) {
  seat = waverer.seat
  offered = game.deal[seat].pledge

  <PledgeMenu
    game={game}
    seat={seat}
    class="toggle lead"
    on.pointermove={attention.point_at(seat)}
    on.pointerleave={attention.point_at(none)}
  >
    <RowContent
      member={game.house.members[seat]}
      from={waverer.from}
      to={waverer.to}
      is_taken={offered is not none}
      note={offered?.title else "Choose a bill…"}
    />
  </PledgeMenu>
}

view RowContent(
  member: Member,
  from: Vote,
  to: Vote,
  is_taken: Bool,
  note: Str,
  is_starred: Bool = false,
) {
  <Cameo member={member} vote={if is_taken { to } else { from }}/>
  <span>
    <b>{member.name}</b>
    if is_starred {
      <span class="starred" data-tip="Their favor would sway the vote on your great work">
        " ★"
      </span>
    }
    <small>{note}</small>
  </span>
  <span class="change vote-{to.name}">"{from.label} → "<b>{to.label}</b></span>
}

fn terms(game: Game, lead: Lead) -> Text {
  member = game.house.members[lead.seat]
  price = if lead.means.has_project { crowns(lead.cost) } else { "Owes {member.favors}" }
  if game.is_election_ahead() { "{price} · {member.footing.label} seat" } else { price }
}

fn stake(division: Division) -> Text {
  projects = "{division.projects()} of {max_projects} projects"
  spent = "At stake: {favors(division.favors_called())}, {projects}, {crowns(division.cost())}"
  if division.pledges() == 0 {
    spent
  } else {
    "{spent}, {division.pledges().with_noun("pledge", "pledges")}"
  }
}
