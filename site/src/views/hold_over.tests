import test_tabs { BrowserTab, css }
import ../playing {
  count_of, fortune_of, pledge_on_page, press_on_page, resume, seat_named, take_the_chair,
}
import ../rules/game { Game }
import ../rules/samples { after, press }

with test_tabs

const serpent = "Sea Serpent Sanctuary Bill"
const footnotes = "Footnote Protection Bill"
const bridges = "Very Low Bridges Bill"
const ballast = "Encyclopedias as Ballast Bill"
const harvest = "Longer Harvest Recess Bill"

// Each leftover, and then what it would displace.
fn choices_of(tab: BrowserTab) -> List<Text> { tab.texts(css(".choice b, .choice small")) }

fn toggle(tab: BrowserTab, title: Str) {
  at = tab.texts(css(".choice b")).find_where(it => it.starts_with(title))
    else panic("{title} should be left over")
  tab.click(css(".choice:nth-child({at + 1})"))
}

// Each of next session's bills, with its margin and any mark.
fn next_of(tab: BrowserTab) -> Text {
  tab.texts(css(".next-session h3, .standing, .held")).join(" ")
}

fn paper_of(tab: BrowserTab) -> List<Text> { tab.texts(css(".listing button")) }

test "a bill is held over at the last result, and dealt after a reload" {
  set_time_limit(120s)
  tab = take_the_chair()
  for presses in [3, 1] {
    press_on_page(tab, presses)
    expect not tab.is_visible("Hold a bill over?")
  }

  press_on_page(tab, 1)
  expect tab.is_visible("Hold a bill over?")
  expect choices_of(tab) == ["Beard Tax (−13)", "In place of the Bunting Excise (−9)"]
  toggle(tab, "Beard Tax")
  for _ in 0..2 {
    expect next_of(tab) == "{serpent} −2 {footnotes} +5 {bridges} 0 Beard Tax −13 Held over"
    expect tab.attribute(css(".choice"), "aria-pressed") == "true"
    expect choices_of(tab)[1] == "In place of the Bunting Excise (−9)"
    tab.reload()
  }

  press_on_page(tab, 1)
  expect paper_of(tab) == [serpent, footnotes, bridges, "Beard Tax"]
  expect fortune_of(tab) == ["11", "7"] and not tab.has_text(css("main"), "Held over")
  tab.click("Take up the Beard Tax")
  expect count_of(tab) == "9 aye, 22 no, 9 abstaining"
}

test "a bill that's taken back changes nothing, and none is held over in session 8" {
  set_time_limit(120s)
  tab = resume(after(5))
  for _ in 0..2 { toggle(tab, "Beard Tax") }
  expect next_of(tab) == "{serpent} −2 {footnotes} +5 {bridges} 0 Bunting Excise −9"
  press_on_page(tab, 45)
  expect tab.is_visible("Session 8 · Vote 3 of 3") and tab.count(css(".stamp")) == 1
  expect choices_of(tab) == []
  press_on_page(tab, 1)
  expect fortune_of(tab)[0] == "53" and tab.texts(css(".record dd")) == ["35", "0", "11", "0", "24"]
}

test "a measure takes the place of the second measure, and pays like any other" {
  set_time_limit(120s)
  tab = resume(after(4))
  for target in ["Take up the Beard Tax", "Let it fall"] { tab.click(target) }
  expect choices_of(tab) == ["{ballast} (+2)", "In place of the {bridges} (0)"]
  toggle(tab, ballast)
  press_on_page(tab, 1)
  expect paper_of(tab) == [serpent, footnotes, ballast, "Bunting Excise"]
  expect fortune_of(tab) == ["6", "5"]
  for target in ["Take up the {ballast}", "Call the vote"] { tab.click(target) }
  expect count_of(tab) == "20 aye, 18 no, 2 abstaining" and fortune_of(tab) == ["11", "7"]
}

test "a pet cause takes the place of the pet cause" {
  set_time_limit(120s)
  cats = "Ships’ Cats (Rank) Bill"
  tab = resume(after(2))
  for target in ["Take up the Beard Tax", "Let it fall", "Next bill"] { tab.click(target) }
  for target in ["Take up the {ballast}", "Call the vote"] { tab.click(target) }
  expect choices_of(tab) == ["{cats} (+1)", "In place of the {footnotes} (+5)"]
  toggle(tab, cats)
  expect next_of(tab) == "{serpent} −2 {cats} +1 Held over {bridges} 0 Bunting Excise −9"
}

test "a bill is held over again, through an election, and later sessions don't change" {
  set_time_limit(120s)
  tab = resume(after(5))
  toggle(tab, "Beard Tax")
  press_on_page(tab, 6)
  expect choices_of(tab) == ["Beard Tax (−13)", "In place of the Cog Tax (−18)"]
  expect tab.attribute(css(".choice"), "aria-pressed") == "false"
  toggle(tab, "Beard Tax")
  press_on_page(tab, 1)
  tab.reload()
  expect tab.is_visible("Election night") and choices_of(tab) == []
  press_on_page(tab, 1)
  expect paper_of(tab)
    == ["Skittles in Libraries Bill", "Dignity of Marrows Bill", harvest, "Beard Tax"]
  tab.click("Take up the Beard Tax")
  expect count_of(tab) == "11 aye, 21 no, 8 abstaining"
  tab.click("Show all four")
  expect next_of(tab)
    == "Patent on the Wheel Bill −1 Soot Appreciation Bill −2 Village Green Turnips Bill +4 Mud Duty −10"
}

test "a held bill changes no election, and has its sponsors from the new House" {
  set_time_limit(120s)
  tab = resume(after(10))
  for target in ["Take up the Bunting Excise", "Let it fall"] { tab.click(target) }
  expect choices_of(tab)[1].starts_with("In place of the {harvest}")
  toggle(tab, bridges)
  press_on_page(tab, 1)
  :election(defeats) = after(12).stage else panic("an election should follow session 2")
  expect defeats.size == 11
  expect tab.texts(css(".loser")).sorted() == defeats.map(it => it.loser.name).sorted()

  press_on_page(tab, 1)
  tab.click("Take up the {bridges}")
  expect count_of(tab) == "18 aye, 20 no, 2 abstaining"
  expect tab.texts(css(".seat:has(.prospect) .score")).sorted() == ["+2", "+3"]
  expect tab.texts(css("{seat_named("Kofi Blott")}:has(.prospect) .score")) == ["+3"]
}

test "when the great work's fall leaves two bills, choosing one gives up the other" {
  set_time_limit(120s)
  var game = Game(109, :lighthouse)
  press(edit game, 36)
  tab = resume(game)
  for target in ["Bring it to the floor", "Let it fall"] { tab.click(target) }
  expect count_of(tab) == "10 aye, 24 no, 6 abstaining" and tab.count(css(".choice")) == 2
  expect choices_of(tab)[1].starts_with("In place of the {harvest}")
  expect choices_of(tab)[3].starts_with("In place of the Mud Duty")

  for title in ["Minor Poets (Pulping) Bill", "Cog Tax"] {
    toggle(tab, title)
    expect tab.texts(css(".next-session li:has(.held) h3")) == [title]
    expect tab.count(css(".choice[aria-pressed=true]")) == 1
  }

  press_on_page(tab, 2)
  expect tab.is_visible("Session 7 · Vote 1 of 3")
  expect paper_of(tab) == ["Sheep Right of Way Bill", "Louder Whistles Bill", harvest, "Cog Tax"]
}

test "a choice that would displace a pledged bill is refused, and names the holder" {
  set_time_limit(120s)
  tab = resume(after(4))
  pledge_on_page(tab, "Olive Yeo", "Bunting Excise")
  press_on_page(tab, 1)
  expect tab.is_disabled(css(".choice"))
  expect choices_of(tab)
    == ["Beard Tax (−13)", "Can’t displace the Bunting Excise, which is pledged to Olive Yeo"]
}

test "the choice says that it's free, and once it's made, how to undo it" {
  tab = resume(after(5))
  for hint in ["It’s free", "Untick to undo", "It’s free"] {
    expect tab.texts(css(".hold-over header p")) == [hint]
    toggle(tab, "Beard Tax")
  }
}
