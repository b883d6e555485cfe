// All that's known about one member, with the sum that decides their vote and the ways to change
// it.
import icons { Icon }
import ../rules/division { Division }
import ../rules/game { Game, Refusal, max_projects }
import ../rules/house { Seat }
import ../rules/members { Member }
import ../rules/voting {
  Motion, Offer, grudge_sway, mood_of, opinion, pledge_sway, project_sway, vote_for,
}
import ../speaker
import ../words { constituency, crowns, favors, signed }
import ./parts { InterestChip }
import ./pledge_menu { PledgeMenu }
import ./portrait { Cameo }

pub view MemberCard(game: Game, division: Division, seat: Seat) {
  member = game.house.members[seat]
  offer = division.deal[seat]

  // The sum is for the member as they voted, so it leaves out a grudge that this vote gave them.
  voter = division.house.members[seat]
  score = opinion(voter, division.motion, offer)

  <section id="member-card" class="paper member" aria-label="Member">
    <header>
      <Cameo member={member} vote={vote_for(score)}/>
      <div>
        <h2>{member.name}</h2>
        <p>"Member for {constituency(seat)}"</p>
        if game.is_election_ahead() {
          <p class="footing-{member.footing.name}">
            "{member.footing.label} seat: {member.footing.risk}% election risk"
          </p>
        } else {
          <p>"No more elections"</p>
        }
      </div>
    </header>
    <p class="tags">
      <InterestChip verb="Loves" interest={member.loves}/>
      <InterestChip verb="Likes" interest={member.likes}/>
      <InterestChip verb="Dislikes" interest={member.dislikes}/>
    </p>
    <Reckoning member={voter} motion={division.motion} offer={offer}/>
    <p class="conclusion vote-{vote_for(score).name}">
      <q>{remark(voter, score, offer)}</q>
      <strong>"{signed(score)} {vote_for(score).label}"</strong>
    </p>
    <Levers game={game} seat={seat}/>
    <PledgeLever game={game} seat={seat}/>
  </section>
}

view Reckoning(member: Member, motion: Motion, offer: Offer) {
  <dl class="reckoning">
    <Term label="Helps {motion.helps.label}" amount={member.regard_for(motion.helps)}/>
    <Term label="Hurts {motion.hurts.label}" amount={-member.regard_for(motion.hurts)}/>
    <Term label="Unpopularity" amount={-motion.burden}/>
    <Term label="Party mood" amount={mood_of(member, motion.mood)}/>
    <Term label="Your favor" amount={if offer.favor { member.limit } else { 0 }}/>
    <Term label="Local project" amount={if offer.project { project_sway } else { 0 }}/>
    <Term label="Your pledge" amount={if offer.pledge is none { 0 } else { pledge_sway }}/>
    <Term label="Grudge" amount={if member.has_grudge { grudge_sway } else { 0 }}/>
  </dl>
}

view Term(label: Str, amount: Int) {
  <div class.counts={amount != 0}><dt>{label}</dt><dd>{signed(amount)}</dd></div>
}

view Levers(game: Game, seat: Seat) {
  member = game.house.members[seat]
  offer = game.deal[seat]
  favor_toggled = Offer { ..offer, favor: not offer.favor }
  project_toggled = Offer { ..offer, project: not offer.project }
  project_refusal = game.refusal(seat, project_toggled)

  <button
    class="toggle lever call"
    aria-pressed={offer.favor}
    disabled={game.refusal(seat, favor_toggled) is not none}
    on.click={speaker.make_offer(seat, favor_toggled)}
  >
    <span class="token"></span>
    <span>
      "Call in a favor"
      <small>"Owes {favors(member.favors)}. Sways by {member.limit} at most."</small>
    </span>
    <b>{signed(member.limit)}</b>
  </button>
  <button
    class="toggle lever attach"
    aria-pressed={offer.project}
    disabled={project_refusal is not none}
    on.click={speaker.make_offer(seat, project_toggled)}
  >
    <Icon name={icons.hammer}/>
    <span>
      "Attach {member.wish?.label else "a project"}"
      <small>{project_note(member, project_refusal)}</small>
    </span>
    <b>{signed(project_sway)}</b>
  </button>
}

fn project_note(member: Member, refusal: Refusal?) -> Text {
  project = member.wish else return "Has had one already this term."
  match refusal {
    some(:too_dear) => "{crowns(project.cost)}, which you can’t spare."
    some(:too_many_projects) => "A bill carries {max_projects} projects at most."
    else => "{crowns(project.cost)}, paid if the bill passes."
  }
}

// It's as tall for one member as for the next, so that the whip's list below it holds still.
view PledgeLever(game: Game, seat: Seat) {
  status = game.pledge_status(seat)
  (title, note): (Text, Text) = match status {
    some(:offered(bill)) => ("Pledge on offer", bill.title)
    some(:holder(bill)) => ("Holds a pledge already", bill.title)
    some(:grudge) => ("Bears a grudge", "Won’t take your word again.")
    none => ("Pledge a later bill", pledge_note(game, seat))
  }

  <PledgeMenu game={game} seat={seat} class="toggle lever pledge">
    <Icon name={icons.scroll}/>
    <span>{title}<small>{note}</small></span>
    if status != :grudge { <b>{signed(pledge_sway)}</b> }
  </PledgeMenu>
}

fn pledge_note(game: Game, seat: Seat) -> Text {
  if game.stage is not :debate { return "Only before a vote." }
  if game.is_work_on_floor { return "Not on the great work." }

  choices = game.pledgeable(seat).size
  if game.later_bills().is_empty() { return "No bill is left to pledge." }
  if choices > 0 {
    return "{choices.with_noun("bill", "bills")} to choose from."
  }

  loves = game.house.members[seat].loves
  if game.later_bills().any(bill => bill.helps == loves) {
    return "Each bill for {loves.label} is taken."
  }

  if game.votes_left == 1 { return "Next session has none for {loves.label}." }
  "No other bill in sight helps {loves.label}."
}

fn remark(member: Member, score: Int, offer: Offer) -> Text {
  if offer.favor and score < 0 { return "I owe you, but not that much." }
  if offer.favor and score == 0 { return "I could be out of the room." }
  if offer.favor { return "That’s one that I owed you." }
  if offer.project and score > 0 { return "I see its merits, suddenly." }
  if offer.pledge is not none and score >= 0 { return "I shall hold you to that." }
  if member.has_grudge and score <= 0 { return "You gave me your word." }
  match score.clamp(-3, 3) {
    -3 => "Over my dead body."
    -2 => "An outrage, I’m told."
    -1 => "I could be persuaded."
    0 => "Wake me when it’s over."
    1 => "I suppose it does no harm."
    2 => "Hear, hear!"
    else => "I have wept over this bill."
  }
}
