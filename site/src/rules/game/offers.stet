// The favors, projects and pledges that the Speaker offers before a vote.
part of game

pub type Refusal =
  | not_in_debate
  | no_favor_owed
  | no_project_wanted
  | too_many_projects
  | too_dear
  | bad_pledge

pub fn Game.refusal(self, seat: Seat, offer: Offer) -> Refusal? {
  // Every offer that the Speaker can keep is accepted, and no other.
  spec asked = @house.members[seat]
  spec was = @deal[seat]
  spec added = Int(offer.project) - Int(was.project)
  claim (result is none)
    == (@stage is :debate
      and (asked.favors > 0 or not offer.favor)
      and (asked.wish is not none or not offer.project)
      and (if offer.pledge is some(bill) { @can_pledge(seat, bill) } else { true })
      and @deal.count(made => made.project) + added <= 3
      and @house.cost_of(@deal) + added * Int(asked.wish?.cost else 0) <= @treasury)

  // The Speaker can always take an offer back.
  claim if @stage is :debate and offer == Offer {} { result is none }

  member = @house.members[seat]
  var deal = copy @deal
  deal[seat] = offer

  // Only this member's project can change the cost.
  prove @house.cost_of(deal) == @house.cost_of(@deal) + added * Int(asked.wish?.cost else 0)

  if @stage is not :debate { return :not_in_debate }
  if offer.favor and member.favors == 0 { return :no_favor_owed }
  if offer.project and member.wish is none { return :no_project_wanted }
  if offer.pledge is some(bill) and not @can_pledge(seat, bill) { return :bad_pledge }
  if deal.count(made => made.project) > max_projects { return :too_many_projects }
  if @house.cost_of(deal) > @treasury { return :too_dear }
  none
}

// Replaces the offer to one member. Nothing is spent until the vote is called.
pub fn Game.make_offer(edit self, seat: Seat, offer: Offer) {
  claim never panics
  claim self == Game { ..old self, deal: @deal }
  claim every other in 0..seat_count { other == seat or @deal[other] == old @deal[other] }
  claim if old @refusal(seat, offer) is none { @deal[seat] == offer } else { self == old self }

  if @refusal(seat, offer) is none { @deal[seat] = offer }
}

// Offers that are set aside sway nobody and tie up nothing, and a vote spends none of them.
pub proof fn set_aside_counts_for_nothing(game: Game, seat: Seat, offer: Offer) {
  spec without = Game { ..game, set_aside: no_deal() }
  claim game.forecast() == without.forecast() and game.can_vote() == without.can_vote()
  claim game.refusal(seat, offer) == without.refusal(seat, offer)
  claim if game.can_vote() { game.after_vote() == without.after_vote() }
}

spec fn Game.after_vote(self) -> Game {
  var voted = copy self
  voted.call_vote()
  voted
}
