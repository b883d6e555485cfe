import test_tabs { BrowserTab, css }
import ../playing {
  choices_for, count_of, fortune_of, pick_member, pledge_on_page, press_on_page, resume, seat_named,
  take_the_chair,
}
import ../rules/samples { after }

with test_tabs

const serpent = "Sea Serpent Sanctuary Bill"
const footnotes = "Footnote Protection Bill"

fn note_of(tab: BrowserTab) -> Text { tab.texts(css(".lever.pledge small"))[0] }

// The pledge, the grudge and the total on the card that's showing.
fn sum_of(tab: BrowserTab) -> List<Text> {
  tab.texts(css(".reckoning dd"))[6..] + tab.texts(css(".conclusion strong"))
}

test "a pledge is offered, set aside and withdrawn like any offer" {
  set_time_limit(120s)
  tab = take_the_chair()
  expect choices_for(tab, "Zelda Haddock") == []
    and note_of(tab).starts_with("No other bill in sight helps")
  expect choices_for(tab, "Ravi Jupp") == [serpent, footnotes]
  pledge_on_page(tab, "Ravi Jupp", footnotes)
  expect count_of(tab) == "21 aye, 16 no, 3 abstaining" and sum_of(tab) == ["+2", "0", "+1 Aye"]
  expect choices_for(tab, "Maud Sallow") == [serpent]

  tab.click("Sound out the House")
  expect count_of(tab) == "5 aye, 27 no, 8 abstaining"
  expect choices_for(tab, "Ravi Jupp") == [] and note_of(tab) == "Not on the great work."
  tab.reload()
  tab.click("Back to the order paper")
  expect count_of(tab) == "21 aye, 16 no, 3 abstaining"

  tab.click("Take up the Beard Tax")
  expect count_of(tab) == "9 aye, 22 no, 9 abstaining"
  expect choices_for(tab, "Maud Sallow") == [serpent, footnotes]
}

test "a pledge on offer can be changed or taken back, and leaves a favor where it is" {
  set_time_limit(120s)
  tab = take_the_chair()
  pledge_on_page(tab, "Ravi Jupp", footnotes)
  pick_member(tab, "Maud Sallow")
  tab.click(css(".call"))
  pledge_on_page(tab, "Maud Sallow", serpent)
  expect sum_of(tab) == ["+2", "0", "+3 Aye"] and note_of(tab) == serpent
  expect choices_for(tab, "Rosalind Pardo") == []
    and note_of(tab) == "Each bill for Books is taken."

  pick_member(tab, "Maud Sallow")
  tab.click(css(".lever.pledge"))
  expect tab.texts(css(".pledge-menu small")) == ["Next session · −2, mood aside"]
  tab.click("Take the pledge back")
  expect sum_of(tab) == ["0", "0", "+1 Aye"]
  pledge_on_page(tab, "Ravi Jupp", serpent)
  expect choices_for(tab, "Maud Sallow") == [footnotes]
}

test "a pledge counts on one vote alone, and keeping it earns nothing" {
  set_time_limit(120s)
  tab = take_the_chair()
  tab.click("Take up the Beard Tax")
  pledge_on_page(tab, "Dorcas Gudgeon", "Sober Regattas Bill")
  expect count_of(tab) == "9 aye, 21 no, 10 abstaining"
  tab.click("Let it fall")
  tab.click("Next bill")
  expect sum_of(tab) == ["0", "0", "+2 Aye"] and choices_for(tab, "Dorcas Gudgeon") == []
  expect tab.has_text(css(".lever.pledge"), "Holds a pledge already")
  expect note_of(tab) == "Sober Regattas Bill"

  tab.click("Call the vote")
  expect count_of(tab) == "20 aye, 17 no, 3 abstaining"
  expect tab.has_text(css(".call"), "Owes 0 favors")
  tab.click("Next bill")
  expect choices_for(tab, "Dorcas Gudgeon") == ["Bunting Excise"]
}

test "a grudge counts from the vote after the one that broke the pledge, even after a reload" {
  set_time_limit(120s)
  tab = take_the_chair()
  pledge_on_page(tab, "Rosalind Pardo", serpent)
  press_on_page(tab, 6)
  expect count_of(tab) == "18 aye, 20 no, 2 abstaining" and fortune_of(tab)[1] == "7"
  expect tab.texts(css(".lever.pledge b")) == ["+2"]
  press_on_page(tab, 1)
  expect count_of(tab) == "18 aye, 20 no, 2 abstaining" and fortune_of(tab)[1] == "6"
  expect sum_of(tab) == ["0", "0", "+2 Aye"]
  expect tab.has_text(css(".lever.pledge"), "Bears a grudge")
  expect tab.texts(css(".lever.pledge b")) == []

  press_on_page(tab, 1)
  if each(false, true) { tab.reload() }
  expect choices_for(tab, "Rosalind Pardo") == [] and sum_of(tab) == ["0", "−2", "0 Abstain"]
  expect count_of(tab) == "19 aye, 15 no, 6 abstaining" and fortune_of(tab)[1] == "6"
}

test "a pledge that's left unheard cancels a favor that was earned on the session's last vote" {
  set_time_limit(120s)
  tab = take_the_chair()
  pledge_on_page(tab, "Felix Pocock", "Ships’ Cats (Rank) Bill")
  press_on_page(tab, 2)
  tab.click("Take up the Beard Tax")
  press_on_page(tab, 2)
  tab.click("Take up the Encyclopedias as Ballast Bill")
  expect choices_for(tab, "Olive Yeo") == ["Bunting Excise"]
  expect choices_for(tab, "Abel Vane") == [] and note_of(tab) == "Next session has none for Farms."

  tab.click("Call the vote")
  expect count_of(tab) == "20 aye, 18 no, 2 abstaining" and fortune_of(tab)[1] == "6"
  expect tab.count(css("{seat_named("Yusuf Applejohn")} .coin")) == 1
  expect tab.count(css("{seat_named("Felix Pocock")} .coin")) == 0
  expect tab.texts(css(".thanks b")) == ["Yusuf Applejohn"]

  press_on_page(tab, 1)
  tab.click("Take up the Bunting Excise")
  expect count_of(tab) == "10 aye, 21 no, 9 abstaining"
}

test "a card says why it offers no pledge on the very last vote, or after it" {
  tab = resume(after(49))
  expect note_of(tab) == "No bill is left to pledge."
  press_on_page(tab, 1)
  expect note_of(tab) == "Only before a vote."
}
