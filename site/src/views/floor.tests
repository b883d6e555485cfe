import test_tabs { css }
import ../playing { count_of, fortune_of, length_of, seat_named, take_the_chair }

with test_tabs

test "the count and the faces agree on how the vote would go" {
  tab = take_the_chair()
  expect tab.is_visible("The Sober Regattas Bill")
  expect count_of(tab) == "20 aye, 17 no, 3 abstaining"
  expect (tab.count(css(".seat.vote-aye")), tab.count(css(".seat.vote-no"))) == (20, 17)
  expect tab.is_visible("As things stand it passes, by 3.")
  expect length_of(tab, ".bar .vote-aye") == 20 and length_of(tab, ".bar .vote-no") == 17
  expect tab.texts(css("{seat_named("Octavia Thrupp")} .score")) == ["+3"]
  expect tab.texts(css("{seat_named("Maud Sallow")} .score")) == ["−2"]
  expect tab.texts(css(".wedge text")).join(", ")
    == "Farmers 7, Mariners 8, Millers 9, Scholars 9, Revelers 7"
}

test "a bill that passes pays out, and its mood can sink the next" {
  tab = take_the_chair()
  expect fortune_of(tab) == ["0", "3"]
  tab.click("Call the vote")
  expect tab.texts(css(".stamp")) == ["Passed"]
  expect tab.is_visible("The ayes have it. The treasury gains 6 crowns, and you earn 2 favors.")
  expect fortune_of(tab) == ["6", "5"] and tab.count(css(".seat .coin")) == 5

  tab.click("Next bill")
  expect tab.is_visible("Mood: Mariners +1, Revelers −1")
  expect count_of(tab) == "15 aye, 18 no, 7 abstaining"
  tab.click("Let it fall")
  expect tab.texts(css(".stamp")) == ["Fallen"]
  expect fortune_of(tab) == ["6", "5"]
}

test "a double click takes one step" {
  tab = take_the_chair()
  tab.double_click("Call the vote")
  tab.double_click("Next bill")
  expect tab.is_visible("Let it fall")
}

test "a tie is forecast to fall, and does" {
  tab = take_the_chair()
  tab.click("Call the vote")
  tab.click("Next bill")
  expect tab.is_visible("It’s 3 behind. Win some members over, or take another bill first.")

  for name in ["Maud Sallow", "Rosalind Pardo"] { tab.click(css(".lead b", text: name)) }
  expect count_of(tab) == "17 aye, 17 no, 6 abstaining"
  expect tab.is_visible("It’s a tie, and a tie falls. Move one more member.")
  tab.click("Let it fall")
  expect tab.texts(css(".stamp")) == ["Fallen"] and count_of(tab) == "17 aye, 17 no, 6 abstaining"
}

test "dotted coins are promised only for the bill that's being debated" {
  tab = take_the_chair()
  expect tab.count(css(".prospect")) == 2
  tab.click("Call the vote")
  expect tab.count(css(".prospect")) == 0
}
