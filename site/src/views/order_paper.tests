import test_tabs { css }
import ../playing { count_of, take_the_chair }

with test_tabs

test "each bill shows what it pays, and its margin now and after the bill on the floor" {
  tab = take_the_chair()
  expect tab.texts(css(".prize > span")) == [
    "6 crowns", "2 favors", "1 crown", "4 favors", "5 crowns", "2 favors", "22 crowns", "1 favor",
  ]
  expect tab.texts(css(".margin"))
    == ["now +1", "next −3", "now +2", "next −1", "now −13", "next −14"]
}

test "a bill is given the floor by a click, or by dragging it to the top" {
  tab = take_the_chair()
  tab.click("Take up the Beard Tax")
  expect count_of(tab) == "9 aye, 22 no, 9 abstaining"
  expect tab.texts(css(".unreached button")) == ["Encyclopedias as Ballast Bill"]

  tab.drag(css(".order-paper li:nth-child(3) .prize"), css(".order-paper h2"))
  expect tab.texts(css(".listing button"))[..2] == ["Ships’ Cats (Rank) Bill", "Beard Tax"]
  expect count_of(tab) == "18 aye, 17 no, 5 abstaining"
}

test "a bill that's moved to the top takes the floor from the great work" {
  tab = take_the_chair()
  tab.click("Sound out the House")
  if each(true, false) {
    tab.drag(css(".order-paper li:nth-child(4) .prize"), css(".order-paper h2"))
  } else {
    tab.focus("Move Beard Tax")
    for key in ["space", "up", "up", "up", "space"] { tab.press(key) }
  }

  expect tab.texts(css(".listing button"))[0] == "Beard Tax"
  expect tab.texts(css(".business h2")) == ["The Beard Tax"]
  expect count_of(tab) == "9 aye, 22 no, 9 abstaining"
}

test "other moves leave the great work on the floor" {
  tab = take_the_chair()
  tab.click("Sound out the House")
  (handle, key, second) = each(
    ("Move Encyclopedias as Ballast Bill", "up", "Encyclopedias as Ballast Bill"),
    ("Move Sober Regattas Bill", "down", "Sober Regattas Bill"),
  )
  tab.focus(handle)
  for step in ["space", key, "space"] { tab.press(step) }
  expect tab.texts(css(".listing button"))[1] == second
  expect count_of(tab) == "5 aye, 27 no, 8 abstaining"
}

test "each bill and the great work show whom they help and hurt" {
  tab = take_the_chair()
  expect tab.texts(css(".listing .tag"))
    == ["▲ Ships", "▼ Fairs", "▲ Ships", "▼ Farms", "▲ Ships", "▼ Books", "▲ Mills", "▼ Books"]
  expect tab.texts(css(".work .tag")) == ["▲ Ships", "▼ Fairs"]
}

test "the rules say what the margins mean, for a player who can't point at them" {
  tab = take_the_chair()
  tab.press_in("Rules", "enter")
  expect tab.has_text(css("dialog"), "“now”") and tab.has_text(css("dialog"), "“next”")
}
