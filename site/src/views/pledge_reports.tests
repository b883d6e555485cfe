import test_tabs { BrowserTab, css }
import ../playing { count_of, expect_vote_in_sight, pledge_on_page, press_on_page, take_the_chair }

with test_tabs

test "a warning names the holder of a bill that would fall, until it would pass" {
  set_time_limit(120s)
  tab = take_the_chair()
  pledge_on_page(tab, "Rosalind Pardo", "Sea Serpent Sanctuary Bill")
  for _ in 0..6 {
    expect tab.count(css(".breach, .settlements p")) == 0
    press_on_page(tab, 1)
  }

  expect tab.texts(css(".breach")) == ["This vote breaks your pledge to Rosalind Pardo."]
  if each(true, false) {
    tab.click("Let it fall")
    tab.reload()
    expect tab.texts(css(".settlements p")) == [
      "Pledge broken. Rosalind Pardo cancels 1 favor, and bears a grudge over the Sea Serpent Sanctuary Bill.",
    ]
    expect tab.is_visible("The bill falls, and your word is broken.")
  } else {
    for _ in 0..2 { tab.click(css(".lead:nth-child(1 of [aria-pressed=false])")) }
    expect tab.count(css(".breach")) == 0
    tab.click("Call the vote")
    expect tab.texts(css(".settlements p"))
      == ["Pledge kept. Rosalind Pardo has the Sea Serpent Sanctuary Bill, as you promised."]
  }

  expect tab.count(css(".breach")) == 0
  press_on_page(tab, 1)
  expect tab.count(css(".breach, .settlements p")) == 0
}

test "on a session's last vote, a warning names the holder of a bill that would go unheard" {
  set_time_limit(120s)
  tab = take_the_chair()
  pledge_on_page(tab, "Felix Pocock", "Ships’ Cats (Rank) Bill")
  press_on_page(tab, 2)
  tab.click("Take up the Beard Tax")
  expect tab.count(css(".breach")) == 0
  press_on_page(tab, 2)
  tab.click("Take up the Encyclopedias as Ballast Bill")
  expect tab.texts(css(".breach")) == ["This vote breaks your pledge to Felix Pocock."]
  tab.click("Call the vote")
  expect tab.texts(css(".settlements p")) == [
    "Pledge broken. Felix Pocock cancels 1 favor, and bears a grudge over the Ships’ Cats (Rank) Bill.",
  ]
}

fn warnings_of(tab: BrowserTab) -> List<Text> { tab.texts(css(".vote-bar [role=alert]")) }

test "a fourth pledge for next session is warned of, while it's on offer and isn't set aside" {
  set_time_limit(120s)
  tab = take_the_chair()
  pledge_on_page(tab, "Ravi Jupp", "Sea Serpent Sanctuary Bill")
  pledge_on_page(tab, "Rosalind Pardo", "Footnote Protection Bill")
  pledge_on_page(tab, "Ned Marl", "Very Low Bridges Bill")
  expect warnings_of(tab) == []
  pledge_on_page(tab, "Octavia Thrupp", "Bunting Excise")
  expect warnings_of(tab) == ["Session 2 would have 4 pledged bills and 3 votes."]
  tab.click("Sound out the House")
  expect warnings_of(tab) == []
  tab.click("Back to the order paper")
  expect warnings_of(tab) == ["Session 2 would have 4 pledged bills and 3 votes."]
  tab.click(css(".lever.pledge"))
  tab.click("Take the pledge back")
  expect warnings_of(tab) == []
}

fn pledge_two_of_today() -> BrowserTab {
  tab = take_the_chair()
  pledge_on_page(tab, "Wilbur Larkspur", "Beard Tax")
  pledge_on_page(tab, "Octavia Thrupp", "Encyclopedias as Ballast Bill")
  tab
}

test "a vote on an unpledged bill is warned of, if it leaves too few for those that are pledged" {
  set_time_limit(120s)
  tab = pledge_two_of_today()
  expect warnings_of(tab) == []
  press_on_page(tab, 2)
  expect tab.is_visible("The Ships’ Cats (Rank) Bill")
  expect warnings_of(tab) == ["Session 1 would have 2 pledged bills and 1 vote."]
  tab.click("Take up the Encyclopedias as Ballast Bill")
  expect count_of(tab) == "18 aye, 19 no, 3 abstaining"
  expect warnings_of(tab) == ["This vote breaks your pledge to Octavia Thrupp."]
}

test "both warnings can show at once, but a last vote has only the one that names the holders" {
  set_time_limit(120s)
  tab = pledge_two_of_today()
  pledge_on_page(tab, "Olive Yeo", "Ships’ Cats (Rank) Bill")
  expect warnings_of(tab) == ["Session 1 would have 3 pledged bills and 2 votes."]
  expect tab.is_enabled("Call the vote")
  press_on_page(tab, 2)
  expect warnings_of(tab) == [
    "This vote breaks your pledge to Olive Yeo.",
    "Session 1 would have 2 pledged bills and 1 vote.",
  ]
  for (width, height) in [(320, 568), (568, 320)] {
    tab.resize(width, height)
    expect_vote_in_sight(tab, width, height)
  }

  press_on_page(tab, 2)
  expect warnings_of(tab)
    == ["This vote breaks your pledges to Octavia Thrupp and Wilbur Larkspur."]
}

test "while an unpaid great work has the floor, only too many pledges are warned of" {
  set_time_limit(120s)
  tab = pledge_two_of_today()
  press_on_page(tab, 2)
  tab.click("Sound out the House")
  expect tab.is_disabled(css(".step"))
  expect tab.is_visible("You need 54 crowns more before this can go to a vote.")
  expect warnings_of(tab) == ["Session 1 would have 2 pledged bills and 1 vote."]

  tab.click("Back to the order paper")
  press_on_page(tab, 2)
  expect warnings_of(tab) == ["This vote breaks your pledge to Wilbur Larkspur."]
  tab.click("Sound out the House")
  expect warnings_of(tab) == []
}
