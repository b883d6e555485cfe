import test_tabs { css, role }
import ../playing { count_of, pick_member, pledge_on_page, press_on_page, resume, take_the_chair }
import ../rules/house { House }
import ../rules/members { Member }
import ../rules/samples { after, farmer, game_with }

with test_tabs

test "the list says what each favor would do, and a click does it" {
  tab = take_the_chair()
  tab.click("Take up the Beard Tax")
  expect tab.texts(css(".lead .change")) == ["No → Aye", "No → Abstain", "Abstain → Aye"]
  expect tab.texts(css(".lead small")).sorted()
    == ["Owes 1 · Perilous seat", "Owes 1 · Perilous seat", "Owes 1 · Shaky seat"]
  for name in ["Rosalind Pardo", "Maud Sallow", "Osric Nuttall"] {
    tab.click(css(".lead b", text: name))
  }

  expect count_of(tab) == "11 aye, 20 no, 9 abstaining"
  expect tab.is_visible("At stake: 3 favors, 0 of 3 projects, 0 crowns")

  tab.click("Take up the Sober Regattas Bill")
  expect tab.is_visible("At stake: 0 favors, 0 of 3 projects, 0 crowns")
}

test "projects are listed once there's money, cheapest first, and stop when it runs out" {
  tab = take_the_chair()
  tab.click(role(:tab, "Projects 0"))
  expect tab.is_visible("No project that you can afford would change a vote.")
  tab.click("Call the vote")
  tab.click("Next bill")

  tab.click(css("[role=tab]:nth-child(2)"))
  for _ in 0..3 { tab.click(css(".lead:nth-child(1 of [aria-pressed=false])")) }
  expect tab.is_visible("At stake: 0 favors, 3 of 3 projects, 6 crowns")
  expect tab.count(css(".lead:enabled")) == 3
  expect count_of(tab) == "18 aye, 15 no, 7 abstaining"
}

test "a member whom a project has won over isn't listed as needing a favor" {
  tab = take_the_chair()
  press_on_page(tab, 2)
  pick_member(tab, "Maud Sallow")
  expect tab.has_text(css(".leads"), "Maud Sallow")
  tab.click(css(".attach"))
  expect tab.is_visible("+1 Aye")
  expect not tab.has_text(css(".leads"), "Maud Sallow") and tab.count(css(".lead")) == 2
}

test "a project from the list is added to a favor that's been called, and doesn't replace it" {
  member = Member { ..farmer(), loves: :ships, likes: :books, limit: 2, favors: 1 }
  tab = resume(game_with(House(List.filled(40, member)), 10))
  tab.click(css("#seat-0"))
  tab.click(css(".call"))
  expect count_of(tab) == "0 aye, 39 no, 1 abstaining"

  tab.click(role(:tab, "Projects 40"))
  tab.click(css(".lead:first-child"))
  expect tab.is_visible("At stake: 1 favor, 1 of 3 projects, 3 crowns")
  expect count_of(tab) == "1 aye, 39 no, 0 abstaining"
}

test "the list finds those whom a pledge would move, and lets the Speaker choose the bill" {
  set_time_limit(120s)
  tab = take_the_chair()
  tab.click(css("[role=tab]:nth-child(4)"))

  // These are the Millers and Scholars who score from −2 to 0. The Farmers and Revelers have no
  // bill to come, and every Mariner votes aye already.
  expect tab.texts(css("[aria-selected=true]")) == ["Pledges 10"]
  changes = tab.texts(css(".lead .change"))
  expect changes[..5].all(change => change == "No → Aye")
  expect ["Abstain → Aye", "No → Abstain"].map(it => changes.count(change => change == it))
    == [2, 3]

  tab.click(css(".lead b", text: "Ravi Jupp"))
  expect tab.texts(css(".pledge-menu b"))
    == ["Sea Serpent Sanctuary Bill", "Footnote Protection Bill"]
  tab.click(css(".pledge-menu b", text: "Footnote Protection Bill"))
  expect count_of(tab) == "21 aye, 16 no, 3 abstaining"
  expect tab.texts(css(".lead.chosen small")) == ["Footnote Protection Bill"]
  expect tab.is_visible("At stake: 0 favors, 0 of 3 projects, 0 crowns, 1 pledge")

  // A favor wins Maud Sallow over, so a pledge would be wasted on her.
  expect tab.has_text(css(".leads"), "Maud Sallow")
  pick_member(tab, "Maud Sallow")
  tab.click(css(".call"))
  expect not tab.has_text(css(".leads"), "Maud Sallow")

  tab.click("Sound out the House")
  expect tab.is_visible("No pledge that you can give on this would change a vote.")
}

test "a member who needs both a favor and a project is offered both by a click, and neither by another" {
  tab = resume(after(2))
  tab.click("Take up the Encyclopedias as Ballast Bill")
  expect count_of(tab) == "18 aye, 19 no, 3 abstaining"
  tab.click(role(:tab, "Both 1"))
  expect tab.texts(css(".lead :not(.change) > b, .lead small, .change"))
    == ["Maud Sallow", "4 crowns · Perilous seat", "No → Aye"]

  tab.click(css(".lead"))
  expect count_of(tab) == "19 aye, 18 no, 3 abstaining"
  expect tab.is_visible("At stake: 1 favor, 1 of 3 projects, 4 crowns")
  tab.click(css(".lead"))
  expect count_of(tab) == "18 aye, 19 no, 3 abstaining"
  expect tab.is_visible("At stake: 0 favors, 0 of 3 projects, 0 crowns")
}

test "a favor from the list comes and goes on top of a pledge, which stays on offer" {
  set_time_limit(120s)
  tab = take_the_chair()
  pledge_on_page(tab, "Maud Sallow", "Sea Serpent Sanctuary Bill")
  expect count_of(tab) == "20 aye, 16 no, 4 abstaining"
  row = css(".lead", showing: "Maud Sallow")
  expect tab.has_text(row, "Abstain → Aye")

  tab.click(row)
  expect count_of(tab) == "21 aye, 16 no, 3 abstaining"
  expect tab.texts(css(".conclusion strong")) == ["+3 Aye"]
  tab.click(row)
  expect tab.texts(css(".conclusion strong")) == ["0 Abstain"]
  expect tab.has_text(css(".lever.pledge"), "Pledge on offer")
}

test "a pledge is offered and taken back from the same row" {
  set_time_limit(120s)
  tab = take_the_chair()
  tab.click(role(:tab, "Pledges 10"))
  row = css(".lead", showing: "Ravi Jupp")
  expect tab.has_text(row, "Choose a bill…")

  tab.click(row)
  tab.click(css(".pledge-menu b", text: "Footnote Protection Bill"))
  expect count_of(tab) == "21 aye, 16 no, 3 abstaining" and not tab.has_text(row, "Choose a bill…")
  tab.click(row)
  tab.click("Take the pledge back")
  expect count_of(tab) == "20 aye, 17 no, 3 abstaining" and tab.has_text(row, "Choose a bill…")
  expect tab.count(css(".lead")) == 10 and tab.texts(css("[aria-selected=true]")) == ["Pledges 10"]
}
