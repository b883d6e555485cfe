import test_tabs { BrowserTab, css }
import ../playing {
  count_of, fortune_of, length_of, pick_member, press_on_page, resume, seat_named, take_the_chair,
}
import ../rules/bills { Work }
import ../rules/strategy { career }

with test_tabs

test "savings and promises are counted, starred and painted" {
  tab = take_the_chair()
  expect tab.texts(css(".goal b")) == ["0 of 60 crowns", "5 aye to 27 no"]
  expect tab.count(css(".seat .star")) == 2
    and tab.count(css("{seat_named("Maud Sallow")} .star")) == 0

  pick_member(tab, "Rosalind Pardo")
  tab.click(css(".call"))
  tab.click("Call the vote")
  expect tab.texts(css(".goal b")) == ["6 of 60 crowns", "4 aye to 28 no"]
  expect (tab.attribute(css(".painted"), "style") else "").contains("inset(90%")
  expect length_of(tab, ".funds") == 10
  expect length_of(tab, ".track .vote-aye") == 4 and length_of(tab, ".track .vote-no") == 28
  expect tab.is_visible("A favor marked ★ sways this vote. You hold 1.")
}

test "sounding out the House shows the promises, and costs nothing" {
  tab = take_the_chair()
  tab.click("Sound out the House")
  expect count_of(tab) == "5 aye, 27 no, 8 abstaining"
  expect tab.is_disabled("Call the vote")
  expect tab.is_visible("You need 60 crowns more before this can go to a vote.")

  tab.click(each("Back to the order paper", "Take up the Sober Regattas Bill"))
  expect count_of(tab) == "20 aye, 17 no, 3 abstaining"
  expect fortune_of(tab) == ["0", "3"] and tab.count(css(".seat .coin")) == 3
}

fn sound_out_over_a_favor() -> BrowserTab {
  tab = take_the_chair()
  tab.click("Take up the Beard Tax")
  tab.click(css(".lead b", text: "Rosalind Pardo"))
  expect count_of(tab) == "10 aye, 21 no, 9 abstaining"
  tab.click("Sound out the House")
  expect count_of(tab) == "5 aye, 27 no, 8 abstaining"
  tab
}

test "sounding out the House keeps a bill's offers, even over a reload" {
  tab = sound_out_over_a_favor()
  tab.reload()
  tab.click(each("Back to the order paper", "Take up the Beard Tax"))
  expect count_of(tab) == "10 aye, 21 no, 9 abstaining"
  expect tab.is_visible("At stake: 1 favor, 0 of 3 projects, 0 crowns")
  expect fortune_of(tab) == ["0", "3"]
  tab.click("Rules")
  expect tab.has_text(css("dialog"), "your offers on the bill that it displaces are set aside")
}

test "taking up another bill from the great work drops the offers that were set aside" {
  tab = sound_out_over_a_favor()
  tab.click("Take up the Sober Regattas Bill")
  expect count_of(tab) == "20 aye, 17 no, 3 abstaining"
  expect tab.is_visible("At stake: 0 favors, 0 of 3 projects, 0 crowns")
  tab.click("Take up the Beard Tax")
  expect count_of(tab) == "9 aye, 22 no, 9 abstaining"
  expect tab.is_visible("At stake: 0 favors, 0 of 3 projects, 0 crowns")
}

test "a great work that has passed isn't shown as unpaid for" {
  tab = resume(career(1, :lighthouse, it => it.is_work_on_floor))
  expect tab.has_text(css("main"), "of 60 crowns")
  tab.click("Call the vote")
  expect tab.is_visible("Resign at last") and not tab.has_text(css("main"), "of 60 crowns")
}

test "the savings bar and the picture agree, before and after any vote" {
  set_time_limit(120s)
  work = each(Work.lighthouse, Work.viaduct, Work.observatory)
  session = each(3, 8)

  // This stops at that session, or at the great work's vote if that comes first.
  var game =
    career(2, work, it => it.stage is :debate and (it.is_work_on_floor or it.session == session))
  if each(false, true) { game.call_vote() }
  tab = resume(game)

  percent = if game.is_work_passed() { 100 } else { min(100, 100 * game.treasury / work.cost) }
  expect (tab.attribute(css(".painted"), "style") else "").contains("inset({100 - percent}%")
  if tab.count(css(".funds")) > 0 {
    expect length_of(tab, ".funds") == percent
  } else {
    expect game.is_work_passed()
  }
}

test "a debtor whom the mood has brought within reach has a star while the work has the floor" {
  tab = take_the_chair(parliament: 2)
  press_on_page(tab, 2)
  zelda = seat_named("Zelda Crake")
  tab.click("Sound out the House")
  expect tab.texts(css("{zelda} .score")) == ["+3"]
  expect tab.has_text(css(".leads"), "Zelda Crake ★")
  expect tab.is_visible("A favor marked ★ sways this vote. You hold 3.")

  tab.click("Back to the order paper")
  expect not tab.has_text(css(".leads"), "Zelda Crake ★")
  expect tab.count(css("{zelda} .coin")) == 1 and tab.count(css("{zelda} .star")) == 0
  expect tab.is_visible("A favor marked ★ sways this vote. You hold 2.")
  tab.click("Rules")
  expect tab.has_text(css("dialog"), "At other times they leave the mood aside.")
}

test "a debtor whom the mood has won over has no star while the work has the floor" {
  tab = take_the_chair(parliament: 2)
  press_on_page(tab, 4)
  abel = seat_named("Abel Ibbot")
  expect tab.count(css("{abel} .star")) == 1
  expect tab.is_visible("A favor marked ★ sways this vote. You hold 4.")

  tab.click("Sound out the House")
  expect tab.texts(css("{abel}:not(.called) .score")) == ["+1"]
  expect tab.count(css("{abel} .star")) == 0
  expect tab.is_visible("A favor marked ★ sways this vote. You hold 3.")
}
