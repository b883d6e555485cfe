import test_tabs { css }
import ../playing {
  count_of, fortune_of, pick_member, press_on_page, resume, seat_named, take_the_chair,
}
import ../rules/samples { after }

with test_tabs

test "a card shows the interests behind a vote, and a favor changes it" {
  tab = take_the_chair()
  pick_member(tab, "Maud Sallow")
  expect tab.texts(css(".member .tag")) == ["Loves Books", "Likes Fairs", "Dislikes Ships"]
  expect tab.is_visible("Perilous seat: 70% election risk") and tab.is_visible("−2 No")

  tab.click(css(".call"))
  expect tab.texts(css(".reckoning dd")) == ["−1", "−1", "0", "0", "+3", "0", "0", "0"]
  expect tab.is_visible("+1 Aye")
  expect count_of(tab) == "21 aye, 16 no, 3 abstaining"
  tab.click(css(".call"))
  expect count_of(tab) == "20 aye, 17 no, 3 abstaining"
}

test "a favor sways only to its limit, and is gone even if the bill falls" {
  tab = take_the_chair()
  tab.click("Take up the Beard Tax")
  pick_member(tab, "Maud Sallow")
  tab.click(css(".call"))
  expect tab.texts(css(".reckoning dd")) == ["0", "−2", "−1", "0", "+3", "0", "0", "0"]
  expect tab.is_visible("0 Abstain")
  tab.click("Let it fall")
  expect tab.is_visible("The bill falls, and takes 1 favor with it.")
  tab.click("Next bill")
  expect tab.is_disabled(css(".call")) and fortune_of(tab) == ["0", "2"]
}

test "a project has to be affordable, and once built it earns a favor and steadies the seat" {
  tab = take_the_chair()
  pick_member(tab, "Maud Sallow")
  expect tab.is_disabled(css(".attach")) and tab.is_visible("4 crowns, which you can’t spare.")
  tab.click("Call the vote")
  tab.click("Next bill")

  expect tab.is_visible("4 crowns, paid if the bill passes.")
  tab.click(css(".attach"))
  pick_member(tab, "Osric Nuttall")
  expect tab.is_disabled(css(".attach"))
  tab.click(css(".call"))
  expect count_of(tab) == "17 aye, 16 no, 7 abstaining"
  tab.click("Call the vote")
  expect tab.is_visible("The ayes have it. The treasury loses 3 crowns, and you earn 5 favors.")
  expect fortune_of(tab) == ["3", "9"]
  pick_member(tab, "Maud Sallow")
  expect tab.is_visible("Shaky seat: 35% election risk")
}

test "the arrow keys move along the benches" {
  tab = take_the_chair()
  pick_member(tab, "Abel Vane")
  tab.press("right")
  expect tab.is_focused(css(seat_named("Nell Kettle")))
    and tab.texts(css(".member h2")) == ["Nell Kettle"]
}

test "the sum on a card includes the party's mood and a project" {
  tab = take_the_chair()
  tab.click("Call the vote")
  tab.click("Next bill")
  pick_member(tab, "Noor Jellicoe")
  tab.click(css(".attach"))
  expect tab.texts(css(".reckoning dd")) == ["0", "0", "0", "−1", "0", "+2", "0", "0"]
  expect tab.is_visible("+1 Aye")
}

test "a card gives a risk in session 6, and none in session 7" {
  tab = take_the_chair()
  press_on_page(tab, 32)
  pick_member(tab, "Abel Vane")
  expect tab.is_visible("Perilous seat: 70% election risk")

  press_on_page(tab, 7)
  pick_member(tab, "Hugo Dunnock")
  expect tab.is_visible("No more elections")
  expect not tab.has_text(css(".lobby"), "risk") and not tab.has_text(css(".lobby"), " seat")
}

test "pointing at a seat or a lead shows that member's card, until the pointer leaves" {
  tab = take_the_chair()
  tab.hover(css(each(seat_named("Maud Sallow"), ".lead")))
  expect tab.texts(css(".member h2")) == ["Maud Sallow"]
  tab.hover("Rules")
  expect tab.texts(css(".member h2")) == ["Rosalind Pardo"]
}

test "a card refuses a fourth project on a bill, and a member's second in a term" {
  set_time_limit(120s)
  tab = resume(after(2))
  for name in ["Nell Kettle", "Greta Mudge", "Gideon Mallow"] {
    pick_member(tab, name)
    tab.click(css(".attach"))
  }

  pick_member(tab, "Maud Sallow")
  expect tab.is_disabled(css(".attach")) and tab.is_visible("A bill carries 3 projects at most.")
  press_on_page(tab, 1)
  expect tab.is_visible("The ayes have it. The treasury loses 5 crowns, and you earn 7 favors.")
  press_on_page(tab, 1)
  pick_member(tab, "Nell Kettle")
  expect tab.is_disabled(css(".attach")) and tab.is_visible("Has had one already this term.")
}
