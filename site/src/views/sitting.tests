// Members vote from their displayed interests. So these tests work out a vote from the words on the
// page alone, as a player would, and call none of the rules.
import test_tabs { BrowserTab, css }
import ../playing { count_of, resume }
import ../rules/game { Game }
import ../rules/house { all_seats }
import ../rules/samples { pledge, press }
import ../rules/strategy { career }
import ../rules/voting { Offer }

with test_tabs

const parties: List<(Text, Text)> = [
  ("Farms", "Farmers"), ("Ships", "Mariners"), ("Mills", "Millers"), ("Books", "Scholars"),
  ("Fairs", "Revelers"),
]

fn number_in(word: Str) -> Int {
  word.replace("−", "-").to_int() else panic("{word} should be a number")
}

// The tags are the member's, such as "Loves Farms", and the bill's, such as "Helps Ships".
fn score_from(member: [Text], bill: [Text]) -> Int {
  var score = 0
  for (interest, party) in parties {
    loves = Int(member.has("Loves {interest}"))
    regard =
      2 * loves + Int(member.has("Likes {interest}")) - Int(member.has("Dislikes {interest}"))
    score += regard * (Int(bill.has("Helps {interest}")) - Int(bill.has("Hurts {interest}")))
    score += loves * bill.count(tag => tag.contains("{party} +1"))
    score -= loves * bill.count(tag => tag.contains("{party} −1"))
  }

  score + bill.filter_map(tag => tag.strip_prefix("Unpopular: everyone ")).sum(it => number_in(it))
}

fn expect_score(tab: BrowserTab, seat: Int, score: Int) {
  vote = if score > 0 { "Aye" } else if score < 0 { "No" } else { "Abstain" }
  on_seat = tab.texts(css("#seat-{seat}.vote-{vote.lower_ascii()} .score"))
  expect on_seat.map(it => number_in(it)) == [score]
  expect tab.texts(css(".conclusion strong")) == ["{on_seat[0]} {vote}"]
  expect tab.texts(css(".reckoning dd")).sum(it => number_in(it)) == score
}

test "every vote follows from the interests and the limit that the page shows" {
  set_time_limit(120s)
  var game = career(2, :observatory, it => {
    it.session >= 5
      and it.stage is :debate
      and it.mood is not none
      and it.paper[0].bill.kind == :tax
  })

  // Either the tax or the work has the floor, with nothing on offer.
  game.move_work(each(false, true))
  for seat in all_seats() { game.make_offer(seat, Offer {}) }
  tab = resume(game)
  bill = tab.texts(css(".business .tag"))
  expect bill.size == 4

  var scores = List<Int>(), limits = Set<Int>()
  for seat in 0..40 {
    tab.click(css("#seat-{seat}"))
    var score = score_from(tab.texts(css(".member .tag")), bill)
    expect_score(tab, seat, score)

    ["Owes", owed, _, "Sways", "by", limit, "at", "most."] =
      tab.texts(css(".call small"))[0].words().list() else panic("a card should state the limit")
    expect tab.texts(css(".call b")) == ["+{limit}"]
    expect tab.count(css("#seat-{seat} .coin")) == number_in(owed)
    expect tab.is_disabled(css(".call")) == (owed == "0")
    if owed != "0" {
      tab.click(css(".call"))
      score += number_in(limit)
      limits.add(number_in(limit))
      expect_score(tab, seat, score)
      expect tab.count(css("#seat-{seat} .coin")) == number_in(owed) - 1
    }

    scores.push(score)
  }

  (ayes, noes) = (scores.count(score => score > 0), scores.count(score => score < 0))
  expect count_of(tab) == "{ayes} aye, {noes} no, {40 - ayes - noes} abstaining"

  // Favors were called from members with several different limits.
  expect limits.size >= 3
}

test "with pledges and grudges about, every vote still follows from what the page shows" {
  set_time_limit(120s)
  var game = Game(1, :lighthouse)
  pledge(edit game, "Rosalind Pardo", :serpents)
  pledge(edit game, "Ravi Jupp", :footnotes)
  press(edit game, 8)
  pledge(edit game, "Abel Vane", :marrows)
  game.move_work(each(false, true))
  tab = resume(game)
  bill = tab.texts(css(".business .tag"))
  expect tab.count(css(".mark")) == (if game.is_work_on_floor { 2 } else { 3 })

  for seat in 0..40 {
    tab.click(css("#seat-{seat}"))
    offered = tab.count(css("#seat-{seat} .mark-offered"))
    grudge = tab.count(css("#seat-{seat} .mark-grudge"))
    expect_score(
      tab,
      seat,
      score_from(tab.texts(css(".member .tag")), bill) + 2 * offered - 2 * grudge,
    )
  }
}

fn vote_of(tab: BrowserTab, seat: Int) -> Int {
  number_in(tab.texts(css("#seat-{seat} .score"))[0]).clamp(-1, 1)
}

test "while the work has the floor, a debtor has a star wherever they're shown, if their favor counts" {
  set_time_limit(120s)
  var game =
    career(2, :observatory, it => it.session >= 4 and it.mood is not none and it.stage is :debate)
  members = copy game.house.members
  debtors = all_seats().filter(seat => members[seat].favors > 0)
  game.move_work(true)
  for seat in debtors { game.make_offer(seat, Offer { project: true }) }
  expect game.forecast().projects() == 3
  tab = resume(game)
  promised = tab.texts(css(".goal b"))

  var swayed = List<Text>()
  for seat in debtors {
    (unasked, stars) = (vote_of(tab, seat), tab.count(css("#seat-{seat} .star")))
    tab.click(css("#seat-{seat}"))
    tab.click(css(".call"))
    is_swayed = vote_of(tab, seat) != unasked
    expect stars == Int(is_swayed) and tab.count(css("#seat-{seat} .star")) == Int(is_swayed)
    if is_swayed { swayed.push(members[seat].name) }
  }

  expect 0 < swayed.size < debtors.size
  expect tab.is_visible("A favor marked ★ sways this vote. You hold {swayed.size}.")
  expect tab.texts(css(".goal b")) == promised
  expect tab.texts(css(".lead b:has(+ .starred)")).sorted() == swayed.sorted()

  tab.click("Members")
  rows = tab.texts(css("dialog tbody tr"))
  for seat in debtors {
    row = rows.first_where(it => it.contains(members[seat].name)) else panic("a debtor is listed")
    expect row.contains("★") == swayed.has(members[seat].name)
  }
}
