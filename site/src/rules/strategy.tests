// A Speaker who looks one vote ahead, which is enough to check that the game is fair.
import codec
import json
import sha256
import ./bills { Work }
import ./game { Game, Seed }
import ./great_work { matters_to_work }
import ./house { Seat }
import ./voting { Offer, swing }
import ./whip { Lead, leads }

// What the next favor from a member is worth to the Speaker, in tenths of a crown.
fn favor_value(game: Game, seat: Seat, already_owed: Int) -> Int {
  match already_owed {
    0 if matters_to_work(game, game.house.members[seat]) => 12 + 2 * game.session
    0 => 15
    1 => 10
    else => 0
  }
}

fn price_of(game: Game, lead: Lead) -> Int {
  member = game.house.members[lead.seat]
  left = member.favors - Int(lead.means.has_favor)
  var price = 1
  if lead.means.has_favor { price += favor_value(game, lead.seat, left) }
  if lead.means.has_project and member.wish is some(project) {
    price += crown_value(game) * project.cost - favor_value(game, lead.seat, left)
  }

  price
}

fn crown_value(game: Game) -> Int {
  if game.treasury > game.work.cost + 10 { 2 } else { 10 }
}

// Takes the cheapest leads until there's a majority. Returns what they cost, or none if it can't.
fn whip_up(edit game: Game) -> Int? {
  division = game.forecast()
  by_price = leads(division).sorted_by(
    lead => 2 * price_of(game, lead)
      / swing(division.house.members[lead.seat], division.motion, lead.means.alone())
  )
  var margin = division.tally().margin(), spent = 0
  for lead in by_price {
    if margin > 0 and price_of(game, lead) > 0 { break }
    offer = lead.means.alone()
    if game.deal[lead.seat] != Offer {} or game.refusal(lead.seat, offer) is not none { continue }
    game.make_offer(lead.seat, offer)
    if not game.can_vote() {
      game.make_offer(lead.seat, Offer {})
      continue
    }

    margin += swing(division.house.members[lead.seat], division.motion, offer)
    spent += price_of(game, lead)
  }

  if margin > 0 { spent } else { none }
}

// The game with the most profitable business on the floor, and its offers made.
fn prepared(game: Game) -> Game {
  var for_work = game
  for_work.move_work(true)
  if for_work.can_vote() and whip_up(edit for_work) is not none { return for_work }

  var best = game, best_profit = 0
  for proposal in game.paper {
    var tried = game
    tried.move_bill(proposal.bill, 0)
    spent = whip_up(edit tried) else continue
    thanks = proposal.sponsors.sum(seat => favor_value(game, seat, game.house.members[seat].favors))
    profit = crown_value(game) * proposal.bill.revenue + thanks - spent
    if profit > best_profit { (best, best_profit) = (tried, profit) }
  }

  best
}

// Plays until the game is over, or until the point at which `should_stop` says so.
pub fn career(seed: Seed, work: Work, should_stop: fn(Game) -> Bool) -> Game {
  var game = Game(seed, work)
  while game.stage is not (:retired | :stuck) {
    if game.stage is :debate { game = prepared(game) }
    if should_stop(game) { break }
    game.call_vote()
    game.proceed()
  }

  game
}

test "a careful Speaker builds each great work in most parliaments" {
  set_time_limit(120s)
  work = each(Work.lighthouse, Work.viaduct, Work.observatory)
  careers = List.filled_by(30, index => career(Seed(index + 1), work, _ => false))
  expect careers.count(game => game.stage is :retired) >= 21
}

test "no great work passes on its merits" {
  for seed in 1..=100 {
    var game = Game(seed, Work.all[seed % 3])
    game.move_work(true)
    expect game.forecast().tally().margin() < -10
  }
}

// Generated moves seldom get as far as an election, and never as far as retirement.
test "a whole career reads back as it was saved, at every step" {
  var saved = List<Game>()
  last = career(each(1, 2), :observatory, game => {
    var voted = game
    voted.call_vote()
    saved.extend([game, voted])
    false
  })

  saved.push(last)
  expect saved.any(game => game.stage is :election(_))
  for game in saved { expect json.try_decode<Game>(json.encode(game)) == game }
}

// The count of each vote in turn, and then the House and the accounts as they were left.
fn minutes_of(seed: Seed, work: Work) -> Text {
  var minutes = ""
  last = career(seed, work, game => {
    tally = game.forecast().tally()
    minutes.add("{game.business().title()} {tally.ayes} {tally.noes} {game.treasury}\n")
    false
  })

  for member in last.house.members { minutes.add("{member.name} {member.favors}\n") }
  minutes + "{last.house.earned} {last.house.redeemed} {last.house.lapsed}"
}

// The digest was taken from the last build that had no pledges.
test "with no pledges given, thirty parliaments play as they did before there were any" {
  set_time_limit(120s)
  minutes = List.filled_by(30, index => minutes_of(Seed(index + 1), Work.all[index % 3]))
  expect codec.hex(sha256.sha256(minutes.join("\n")))
    == "409ed9cb24bf937f08ea567d5db1557f3d2e5b31cc4bd58bf94a950beedc930d"
}
