// A slow model that follows a whole career from the words of the rules for pledges and for holding
// a bill over, and calls none of their code. The Speaker moves at random.
import codec
import json
import random { Rng }
import sha256
import ./bills { Bill, Work }
import ./casting { pick }
import ./game { Game, Seed }
import ./house { Seat, all_seats }
import ./members { Member }
import ./pledges { Standing }
import ./samples { press }
import ./voting { Offer, opinion }

data Entry { name: Text, bill: Bill, session: Int, standing: Standing = :open }

data Model {
  // The bills that each session is dealt, in order.
  papers: List<List<Bill>>,
  held: Bill? = none,
  heard: Set<Bill> = Set(),
  entries: List<Entry> = [],
  grudges: Set<Text> = Set(),
  cancelled: Int = 0,
}

// The bills are learned by watching another Speaker sit through the same parliament.
fn model_for(seed: Seed) -> Model {
  var idle = Game(seed, :lighthouse), papers = List<List<Bill>>()
  while idle.stage is not :stuck {
    if idle.session > papers.size { papers.push(idle.paper.map(it => it.bill)) }
    press(edit idle, 1)
  }

  Model { papers }
}

// The bills of the session after this one, with this bill held over.
fn Model.next_paper(self, session: Int, held: Bill?) -> List<Bill> {
  var bills = @papers.get(session) else return []
  if held is some(bill) {
    place = bills.find_last_where(it => it.kind == bill.kind) else panic("each kind is dealt")
    bills[place] = bill
  }

  bills
}

fn Model.hear_choice(edit self, edit game: Game, choice: Bill?) {
  is_time = game.stage is :result(_)
    and game.vote_number() == 3
    and game.session != 8
    and not game.is_work_passed()
  is_left = if choice is some(bill) {
    @papers[game.session - 1].has(bill) and not @heard.has(bill)
  } else {
    true
  }

  next = @next_paper(game.session, choice)
  if is_time and is_left and @entries.all(it => it.standing != :open or next.has(it.bill)) {
    @held = choice
  }

  game.hold_over(choice)
}

fn Model.go_on(edit self, edit game: Game) {
  session = game.session
  game.proceed()
  @see_who_sits(game.house.members)
  if game.session == session { return }
  @papers[session] = @next_paper(session, @held)
  @held = none
  expect game.paper.map(it => it.bill) == @papers[session] and Set.of(@papers[session]).size == 4
}

fn Model.allows(self, game: Game, seat: Seat, bill: Bill) -> Bool {
  member = game.house.members[seat]
  is_today = game.paper[1..].any(it => it.bill == bill) and game.vote_number() != 3
  not game.is_work_on_floor
    and bill.helps == member.loves
    and (is_today or @next_paper(game.session, none).has(bill))
    and not @grudges.has(member.name)
    and not @entries.any(it => it.standing == :open and (it.name == member.name or it.bill == bill))
    and not all_seats().any(other => other != seat and game.deal[other].pledge == bill)
}

// Each session that the vote would leave with too many pledged bills, and its two numbers.
fn Model.overbookings(self, game: Game) -> List<(Int, Int, Int)> {
  is_paid_for = game.treasury >= game.work.cost + game.forecast().cost()
  if game.is_work_on_floor and is_paid_for and game.forecast().passes() { return [] }
  var pledged = @entries.filter(it => it.standing == :open).map(it => it.bill)
  pledged.extend(game.deal.filter_map(offer => offer.pledge))
  if game.business() is :bill(proposal) { pledged.retain(bill => bill != proposal.bill) }

  today = pledged.count(bill => @papers[game.session - 1].has(bill))
  [
    (game.session, today, 3 - game.vote_number()),
    (game.session + 1, pledged.size - today, 3),
  ].filter(((_, bills, votes)) => bills > votes and votes != 0)
}

fn Model.check_debate(self, game: Game) {
  expect game.would_overbook().map(it => (it.session, it.pledged, it.votes)) == @overbookings(game)

  // The rest of each score is the one that the member would have had with neither.
  forecast = game.forecast()
  scores = forecast.opinions()
  for seat, member in game.house.members {
    expect Set.of(game.pledgeable(seat)) == Set.of(Bill.all.filter(it => @allows(game, seat, it)))
    offer = game.deal[seat]
    plain = opinion(Member { ..member, has_grudge: false }, forecast.motion, Offer {
      ..offer,
      pledge: none,
    })

    expect scores[seat]
      == plain + 2 * Int(offer.pledge is not none) - 2 * Int(@grudges.has(member.name))
  }
}

fn Model.hold_vote(edit self, edit game: Game) {
  before = game
  passed = before.forecast().passes()
  game.call_vote()
  if before.business() is :bill(proposal) {
    expect not @heard.has(proposal.bill)
    @heard.add(proposal.bill)
  }

  var let_down = List<Text>()
  for edit entry in @entries {
    if entry.standing != :open { continue }
    if not before.is_work_on_floor and before.paper[0].bill == entry.bill {
      entry.standing = if passed { :kept } else { :broken }
    } else if before.vote_number() == 3 and before.session == entry.session {
      entry.standing = :broken
    }

    if entry.standing == :broken { let_down.push(entry.name) }
  }

  expect before.would_break().map(it => before.house.members[it.seat].name) == let_down
  for seat, member in before.house.members {
    offer = before.deal[seat]
    thanks = Int(offer.project) + Int(before.business().sponsors().has(seat))
    var owed = min(3, member.favors - Int(offer.favor) + Int(passed) * thanks)
    if let_down.has(member.name) {
      @grudges.add(member.name)
      @cancelled += owed
      owed = 0
    }

    expect game.house.members[seat].favors == owed
    if offer.pledge is some(bill) {
      session = before.session + Int(not @papers[before.session - 1].has(bill))
      @entries.push(Entry { name: member.name, bill, session })
    }
  }
}

fn Model.see_who_sits(edit self, members: [Member]) {
  names = members.map(member => member.name)
  @grudges.retain(name => names.has(name))
  for edit entry in @entries {
    if entry.standing == :open and not names.has(entry.name) { entry.standing = :void }
  }
}

fn meddle(edit game: Game, edit rng: Rng) {
  seat = pick(edit rng, all_seats())
  bills = game.pledgeable(seat)
  match rng.below(12) {
    0 => game.move_bill(pick(edit rng, game.paper).bill, rng.below(game.paper.size))
    1 => game.move_work(rng.below(2) == 0)
    2 => game.make_offer(seat, Offer {})
    3 => game.make_offer(seat, Offer { ..game.deal[seat], project: true })
    4 => game.make_offer(seat, Offer { ..game.deal[seat], pledge: pick(edit rng, Bill.all) })
    5..=8 => game.make_offer(seat, Offer { ..game.deal[seat], favor: true })
    else => if not bills.is_empty() {
      game.make_offer(seat, Offer { ..game.deal[seat], pledge: pick(edit rng, bills) })
    }
  }
}

test "whole careers of random pledges agree with the model, and read back as they were saved" {
  set_time_limit(120s)
  is_holding = each(false, true)
  var seen = Set<Standing>(), held = List<Bill>(), refusals = 0
  var overbooked = Set<(Int, Int)>()
  for seed in 1..=30 {
    var game = Game(seed, Work.lighthouse), model = model_for(seed), rng = random.new(seed)
    while game.stage is not (:retired | :stuck) {
      for _ in 0..(if is_holding { rng.below(4) } else { 0 }) {
        choice: Bill? = match rng.below(6) {
          0 => none
          1 => pick(edit rng, Bill.all)
          else => pick(edit rng, game.paper).bill
        }

        model.hear_choice(edit game, choice)
        expect game.held == model.held
        expect game.next_bills() == model.next_paper(game.session, model.held)
        expect json.try_decode<Game>(json.encode(game)) == game
        if game.held is some(bill) { held.push(bill) }
        refusals += game.leftovers().count(bill => not game.can_hold_over(bill))
      }

      if game.stage is :debate {
        for _ in 0..rng.below(2 + seed) { meddle(edit game, edit rng) }
        model.check_debate(game)
        for it in game.would_overbook() { overbooked.add((it.pledged, it.votes)) }
        expect json.try_decode<Game>(json.encode(game)) == game
        if game.can_vote() { model.hold_vote(edit game) } else { game.move_work(false) }
      } else {
        model.go_on(edit game)
      }

      expect game.house.pledges.map(it => (it.bill, it.standing))
        == model.entries.map(it => (it.bill, it.standing))
      expect game.house.cancelled == model.cancelled
      expect json.try_decode<Game>(json.encode(game)) == game
      for entry in model.entries { seen.add(entry.standing) }
    }
  }

  expect seen.size == 4
  expect [(2, 1), (3, 2), (4, 3)].all(it => overbooked.has(it))
  if is_holding {
    expect Set.of(held.map(bill => bill.kind)).size == 3 and refusals > 0
  }
}

// The digest is of the save after every press, and was taken from the last build that couldn't hold
// a bill over. So it also shows that today's saves are spelled as that build's were.
test "with nothing held over, thirty careers of random pledges play and save as they did before" {
  set_time_limit(120s)
  var digests = List<u8>()
  for seed in 1..=30 {
    var game = Game(seed, Work.lighthouse), rng = random.new(seed)
    while game.stage is not (:retired | :stuck) {
      for _ in 0..rng.below(2 + seed) { meddle(edit game, edit rng) }
      press(edit game, 1)
      digests.extend(sha256.sha256(json.encode(game)))
    }
  }

  expect codec.hex(sha256.sha256(digests))
    == "478382e7cfdc52ebc15c7f33f6a865cf130d936fba56d98963f8850f9a09c7db"
}
