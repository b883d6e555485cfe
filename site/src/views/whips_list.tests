import test_tabs { css, role }
import ../playing { count_of, take_the_chair }

with test_tabs

test "the list says what each favor would do, and a click does it" {
  tab = take_the_chair()
  tab.click("Take up the Beard Tax")
  expect tab.texts(css(".lead .change")) == ["No → Aye", "No → Abstain", "Abstain → Aye"]
  expect tab.texts(css(".lead small")).sorted()
    == ["Owes 1 · Perilous seat", "Owes 1 · Perilous seat", "Owes 1 · Shaky seat"]
  for name in ["Rosalind Pardo", "Maud Sallow", "Osric Nuttall"] {
    tab.click(css(".lead b", text: name))
  }

  expect count_of(tab) == "11 aye, 20 no, 9 abstaining"
  expect tab.is_visible("At stake: 3 favors, 0 of 3 projects, 0 crowns")

  tab.click("Take up the Sober Regattas Bill")
  expect tab.is_visible("At stake: 0 favors, 0 of 3 projects, 0 crowns")
}

test "projects are listed once there's money, cheapest first, and stop when it runs out" {
  tab = take_the_chair()
  tab.click(role(:tab, "Projects 0"))
  expect tab.is_visible("No project that you can afford would change a vote.")
  tab.click("Call the vote")
  tab.click("Next bill")

  tab.click(css("[role=tab]:nth-child(2)"))
  for _ in 0..3 { tab.click(css(".lead:nth-child(1 of [aria-pressed=false])")) }
  expect tab.is_visible("At stake: 0 favors, 3 of 3 projects, 6 crowns")
  expect tab.count(css(".lead:enabled")) == 3
  expect count_of(tab) == "18 aye, 15 no, 7 abstaining"
}
