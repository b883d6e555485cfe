// Invents the members and deals the bills. The same seed always gives the same parliament.
import json { Json }
import random { Rng }
import ./bills { Bill, Kind }
import ./house { House, Seat, all_seats, seat_count }
import ./members { Footing, Interest, Limit, Member, Project }
import ./voting { Mood, Motion, Offer, opinion }

pub const first_debtors = 3

// Each party is sure of this many seats in the first House, and the rest fall by chance.
const least_party_size = 7

const limits: List<Limit> = [1, 2, 2, 3, 3, 3, 4, 4]
const footings: List<Footing> = [:safe, :safe, :safe, :shaky, :shaky, :perilous]

const first_names = """
  Agatha Ambrose Barnaby Beatrix Clement Cordelia Dorcas Edmund Effie Fergus Gideon Hester Horace
  Ida Idris Jasper Juno Kofi Lavinia Lemuel Mabel Mungo Nell Noor Octavia Osric Priya Prudence
  Quentin Rosalind Rufus Silas Tabitha Tobias Ursula Vera Wilbur Winifred Yusuf Zelda
  Abel Amara Basil Bridget Cyril Clara Digby Delphine Enoch Edith Felix Flora Godfrey Greta Hugo
  Hana Ivor Iris Jonah Jemima Kit Leopold Lettice Milo Maud Ned Nadia Otto Olive Percy Phoebe
  Ravi Ruth Septimus Sybil Tariq Thea Una Walter Xanthe
  """

const surnames = """
  Addle Applejohn Bellwether Blott Bunce Catchpole Chubb Crumb Dabble Dimmock Eames Fidget Fipps
  Gannet Goodbody Grice Haddock Hobb Inchley Jellicoe Jupp Kettle Larkspur Lumb Mudge Muffet Nettle
  Noakes Oddie Okoro Pell Pocock Quibble Quill Rao Rudge Sprat Snell Tansy Thrupp Tull Umber Vane
  Vetch Wick Wimble Yarrow Yeo Zouch Pounce Mallow Twigg Fenn Gosling Cobb Dunnock Plum Sato Tripp
  Bodkin Clinker Drabble Fallow Gudgeon Huckle Ibbot Lovage Marl Nuttall Ott Parfitt Rumbold Sallow
  Tapscott Upjohn Veal Whelk Wren Mensah Novak Pardo Bask Crake
  """

// A bill on the order paper. Its sponsors will each owe a favor if it passes.
pub data Proposal { key bill: Bill, sponsors: List<Seat> }

pub Proposal is Json

pub fn first_house(edit rng: Rng) -> House {
  var parties = Interest.all.flat_map(party => List.filled(least_party_size, party))
  while parties.size < seat_count { parties.push(pick(edit rng, Interest.all)) }
  rng.shuffle(edit parties)

  var members = List<Member>()
  for seat in 0..seat_count {
    member = invent_member(edit rng, parties[seat], members)
    members.push(member)
  }

  var house = House(members)
  for seat in rng.sample(all_seats(), first_debtors) { house.oblige(seat) }
  house
}

// They share neither of their names with anyone in `known`.
pub fn invent_member(edit rng: Rng, party: Interest, known: [Member]) -> Member {
  claim every member in known { result.name != member.name }

  others = rng.sample(Interest.all.filter(interest => interest != party), 2)
  taken = known.flat_map(member => member.name.words().list())
  Member {
    name: "{pick_name(edit rng, first_names, taken)} {pick_name(edit rng, surnames, taken)}",
    looks: u16.wrap(rng.next()),
    loves: party,
    likes: others[0],
    dislikes: others[1],
    limit: pick(edit rng, limits),
    footing: pick_footing(edit rng),
    wish: pick(edit rng, Project.all),
  }
}

fn pick_name(edit rng: Rng, names: Str, taken: [Str]) -> Text {
  pick(edit rng, names.words().list().filter(name => not taken.has(name)))
}

pub fn pick_footing(edit rng: Rng) -> Footing { pick(edit rng, footings) }

pub fn pick<T: Copy>(edit rng: Rng, choices: [T]) -> T { choices[rng.below(choices.size)] }

// A session's bills don't depend on the House, so they can be shown before they're dealt.
pub fn bills_for(seed: Int, session: Int, held: Bill? = none) -> List<Bill> {
  claim result.size == 4

  var rng = random.new(seed)
  deal_bills(edit rng, session, held)
}

// Left alone, each session has a measure, a pet cause, a second measure and a tax.
pub proof fn each_kind_has_its_place(seed: Int, session: Int) {
  require 1 <= session <= 8

  spec bills = bills_for(seed, session)
  claim bills[0].kind == :measure and bills[1].kind == :cause
  claim bills[2].kind == :measure and bills[3].kind == :tax
}

pub proof fn no_bill_is_dealt_twice(seed: Int, one: Int, other: Int) {
  require 1 <= one <= 8 and 1 <= other <= 8
  claim every at, bill in bills_for(seed, one) {
    every other_at, other_bill in bills_for(seed, other) {
      (bill == other_bill) == (one == other and at == other_at)
    }
  }
}

pub spec fn is_dealt_after(seed: Int, session: Int, bill: Bill) -> Bool {
  any later in (session + 1)..=8 { bills_for(seed, later).has(bill) }
}

// Holding over a bill from an earlier session repeats none, and the displaced one is gone for good.
pub proof fn holding_repeats_nothing(seed: Int, session: Int, held: Bill?) {
  require 1 <= session <= 8

  spec is_earlier = if held is some(bill) {
    not is_dealt_after(seed, session - 1, bill)
  } else {
    true
  }

  spec bills = bills_for(seed, session, held: held)
  claim if is_earlier { bills.all_distinct(bill => bill) }
  claim if is_earlier {
    every bill in bills { not is_dealt_after(seed, session, bill) }
  }

  claim if is_earlier and held is some(bill) {
    displaced = bills_for(seed, session)[place_for_held(bill.kind)]
    not bills.has(displaced) and not is_dealt_after(seed, session, displaced)
  }

  proof no_bill_is_dealt_twice(seed, session, session)
  prove every later in (session + 1)..=8 {
    every bill in bills_for(seed, session) { not bills_for(seed, later).has(bill) }
  }
}

pub fn order_paper(seed: Int, session: Int, house: House, held: Bill? = none) -> List<Proposal> {
  claim result.size == 4
  claim result.map(proposal => proposal.bill) == bills_for(seed, session, held: held)

  var rng = random.new(seed)
  bills = deal_bills(edit rng, session, held)
  bills.map(bill => Proposal { bill, sponsors: keenest(edit rng, house, bill) })
}

// Each session takes the next bills from decks that the seed shuffles, so none comes up twice.
fn deal_bills(edit rng: Rng, session: Int, held: Bill?) -> List<Bill> {
  causes = deck(edit rng, :cause)
  measures = deck(edit rng, :measure)
  taxes = deck(edit rng, :tax)
  turn = session - 1
  var bills: List<Bill> = [measures[2 * turn], causes[turn], measures[2 * turn + 1], taxes[turn]]
  if held is some(bill) { bills[place_for_held(bill.kind)] = bill }
  bills
}

// A bill that's held over displaces the pet cause, the second of the measures or the tax.
pub table place_for_held(kind: Kind) -> Size {
  :cause   => 1
  :measure => 2
  :tax     => 3
}

fn deck(edit rng: Rng, kind: Kind) -> List<Bill> {
  claim result.size == (if kind == :measure { 20 } else { 10 })
  claim result.all_distinct(bill => bill) and every bill in result { bill.kind == kind }

  var bills = Bill.all.filter(bill => bill.kind == kind)
  spec unshuffled = bills
  prove unshuffled.all_distinct(bill => bill)
  rng.shuffle(edit bills)
  proof permutation_distinct(bills, unshuffled, bill => bill)
  bills
}

// A grudge is against the Speaker, and makes nobody less keen on a bill.
fn keenest(edit rng: Rng, house: House, bill: Bill) -> List<Seat> {
  var seats = all_seats()
  rng.shuffle(edit seats)
  seats.sort_by(
    seat => -opinion(
      Member { ..house.members[seat], has_grudge: false },
      motion_for(bill),
      Offer {},
    )
  )
  seats.truncate(bill.kind.sponsors)
  seats
}

pub fn motion_for(bill: Bill, mood: Mood? = none) -> Motion {
  Motion { helps: bill.helps, hurts: bill.hurts, burden: bill.kind.burden, mood }
}
