// Everyone whose vote can be changed on this bill, each a click away.
import widgets/tabs
import ../attention
import ../rules/division { Division }
import ../rules/game { Game, max_projects }
import ../rules/great_work { has_star }
import ../rules/voting { Offer }
import ../rules/whip { Lead, Waverer, leads, waverers }
import ../speaker
import ../words { crowns, favors }
import ./pledge_menu { PledgeMenu }
import ./portrait { Cameo }

table Means | label: Str | favor: Bool | project: Bool | if_none: Str {
  favors    | "Favors"   | true        | false         | "None of your debtors can be moved on this. Pass a few bills, and their sponsors will owe you."
  projects  | "Projects" | false       | true          | "No project that you can afford would change a vote."
  both      | "Both"     | true        | true          | "There’s nobody within your means who needs both."
  pledges   | "Pledges"  | false       | false         | "No pledge that you can give on this would change a vote."
}

fn Means.offer(self) -> Offer { Offer { favor: @favor, project: @project } }

pub view WhipsList(game: Game, division: Division) {
  var means = Means.favors
  live affordable = leads(division).filter(lead => lead.cost <= game.treasury)
  live listed = @affordable.filter(lead => lead.offer == @means.offer())
  live wavering = waverers(game)

  fn size_of(tab: Means) -> Int {
    if tab == :pledges {
      @wavering.size
    } else {
      @affordable.count(lead => lead.offer == tab.offer())
    }
  }

  <section class="paper whip" aria-label="Whip’s list">
    <header class="panel-title"><h2>"Whip’s list"</h2><p>"Who can be moved"</p></header>
    <tabs.Tabs
      id="means"
      aria-label="Means"
      items={Means.all}
      selected={@means}
      on.select={@means = value}
    >
      view label(tab) { "{tab.label} {size_of(tab)}" }
    </tabs.Tabs>
    <tabs.Panel id="means" class="leads" key={@means}>
      if size_of(@means) == 0 { <p class="nobody">{@means.if_none}</p> }
      for lead in @listed key lead.seat { <LeadButton game={game} lead={lead}/> }
      if @means == :pledges {
        for waverer in @wavering { <WavererButton game={game} waverer={waverer}/> }
      }
    </tabs.Panel>
    <p class="stake">{stake(division)}</p>
  </section>
}

view LeadButton(game: Game, lead: Lead) {
  member = game.house.members[lead.seat]
  is_taken = lead.is_taken(game.deal)
  toggled = lead.toggled(game.deal)

  <button
    class="toggle lead"
    aria-pressed={is_taken}
    disabled={game.refusal(lead.seat, toggled) is not none}
    on.click={
      speaker.make_offer(lead.seat, toggled)
      attention.choose(lead.seat)
    }
    on.pointermove={attention.point_at(lead.seat)}
    on.pointerleave={attention.point_at(none)}
  >
    <Cameo member={member} vote={if is_taken { lead.to } else { lead.from }}/>
    <span>
      <b>{member.name}</b>
      if has_star(game, lead.seat) {
        <span class="starred" data-tip="Their favor would sway the vote on your great work">
          " ★"
        </span>
      }
      <small>{terms(game, lead)}</small>
    </span>
    <span class="change vote-{lead.to.name}">"{lead.from.label} → "<b>{lead.to.label}</b></span>
  </button>
}

view WavererButton(game: Game, waverer: Waverer) {
  (seat, from, to) = (waverer.seat, waverer.from, waverer.to)
  member = game.house.members[seat]
  offered = game.deal[seat].pledge

  <PledgeMenu
    game={game}
    seat={seat}
    class="toggle lead"
    on.pointermove={attention.point_at(seat)}
    on.pointerleave={attention.point_at(none)}
  >
    <Cameo member={member} vote={if offered is none { from } else { to }}/>
    <span><b>{member.name}</b><small>{offered?.title else "Choose a bill…"}</small></span>
    <span class="change vote-{to.name}">"{from.label} → "<b>{to.label}</b></span>
  </PledgeMenu>
}

fn terms(game: Game, lead: Lead) -> Text {
  member = game.house.members[lead.seat]
  price = if lead.offer.project { crowns(lead.cost) } else { "Owes {member.favors}" }
  if game.is_election_ahead() { "{price} · {member.footing.label} seat" } else { price }
}

fn stake(division: Division) -> Text {
  projects = "{division.projects()} of {max_projects} projects"
  spent = "At stake: {favors(division.favors_called())}, {projects}, {crowns(division.cost())}"
  if division.pledges() == 0 {
    spent
  } else {
    "{spent}, {division.pledges().with_noun("pledge", "pledges")}"
  }
}
