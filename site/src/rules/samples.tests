// The members and games that tests share, and short ways to play them. For a game that's been
// played well, use `career` in strategy.tests. The helpers that work the page are in
// ../playing.tests.
import json { Json }
import ./bills { Bill, Work }
import ./casting { Proposal }
import ./game { Game }
import ./house { Deal, House, Seat, all_seats, no_deal }
import ./members { Member }
import ./voting { Offer }

// Does what this many presses of the main button would. A vote takes two.
pub fn press(edit game: Game, presses: Int) {
  for _ in 0..presses {
    if game.stage is :debate { game.call_vote() } else { game.proceed() }
  }
}

// Parliament No. 1, after this many presses of the main button.
pub fn after(presses: Int) -> Game {
  var game = Game(1, :lighthouse)
  press(edit game, presses)
  game
}

pub fn seat_of(game: Game, name: Str) -> Seat {
  all_seats().first_where(seat => game.house.members[seat].name == name)
    else panic("{name} should be sitting")
}

pub fn pledge(edit game: Game, name: Str, bill: Bill) {
  seat = seat_of(game, name)
  game.make_offer(seat, Offer { ..game.deal[seat], pledge: bill })
  expect game.deal[seat].pledge == bill
}

// A member whose opinions are easy to work out by hand.
pub fn farmer() -> Member {
  Member {
    name: "Ada Furrow",
    looks: 0,
    loves: :farms,
    likes: :ships,
    dislikes: :mills,
    limit: 3,
    footing: :perilous,
    wish: :bandstand,
  }
}

// Only the game's own module can set its fields, so a made-up game is loaded as a save would be.
data Setup {
  seed: Int = 1,
  work: Work = :viaduct,
  house: House,
  paper: List<Proposal>,
  deal: Deal = no_deal(),
  treasury: Int,
  session: Int,
  votes_left: Int,
}

Setup is Json

// A debate in this House. The bills have no sponsors, and Harbor Drainage has the floor.
pub fn game_with(house: House, treasury: Int, session: Int = 1, votes_left: Int = 3) -> Game {
  bills: List<Bill> = [:marshes, :hens, :fog, :lunch]
  paper = bills.map(bill => Proposal { bill, sponsors: [] })
  save = json.encode(Setup { house, paper, treasury, session, votes_left })
  json.try_decode<Game>(save) else panic("a sample should be a game that can be loaded")
}

// The last vote of the last session.
pub fn last_vote(house: House, treasury: Int) -> Game {
  game_with(house, treasury, session: 8, votes_left: 1)
}

pub fn pledge_all_of_session_2(edit game: Game) {
  pledge(edit game, "Ravi Jupp", :serpents)
  pledge(edit game, "Rosalind Pardo", :footnotes)
  pledge(edit game, "Ned Marl", :bridges)
  pledge(edit game, "Octavia Thrupp", :bunting)
}

// Each of session 2's bills is pledged, and the great work is about to take its last vote too.
pub fn four_about_to_break() -> Game {
  names = ["Septimus Bellwether", "Winifred Applejohn", "Cordelia Catchpole", "Rosalind Jellicoe"]
  bills: List<Bill> = [:serpents, :footnotes, :bridges, :bunting]
  var members = List.filled(40, farmer())
  for at, bill in bills {
    members[at] = Member { ..farmer(), name: names[at], loves: bill.helps }
  }

  var game = game_with(House(members), 90)
  for at, bill in bills { pledge(edit game, names[at], bill) }
  press(edit game, 6)
  for _ in 0..2 {
    game.move_work(true)
    press(edit game, 2)
  }

  game.move_work(true)
  game
}

// As many warnings as can show at once. The bill on the floor is pledged and about to fall, and
// this session and the next are both overbooked.
pub fn thrice_warned() -> Game {
  var game = Game(1, :lighthouse)
  pledge(edit game, "Wilbur Larkspur", :beards)
  pledge(edit game, "Felix Pocock", :ballast)
  pledge(edit game, "Olive Yeo", :cats)
  pledge_all_of_session_2(edit game)
  press(edit game, 2)
  game.move_bill(:beards, 0)
  game
}

// The longest pair of warnings. The great work takes the last vote from three pledged bills, and
// all of next session's are pledged too.
pub fn three_about_to_break_and_overbooked() -> Game {
  names = ["Septimus Bellwether", "Winifred Applejohn", "Cordelia Catchpole"]
  opening = game_with(House(List.filled(40, farmer())), 90)
  bills = opening.later_bills()
  var members = List.filled(40, farmer())
  for at, bill in bills {
    members[at] = Member { ..farmer(), name: names[at % 3], loves: bill.helps }
  }

  var game = game_with(House(members), 90)
  for at, bill in bills { game.make_offer(Seat(at), Offer { pledge: bill }) }
  for _ in 0..2 {
    press(edit game, 2)
    game.move_work(true)
  }

  game
}
