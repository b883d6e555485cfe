import test_tabs { css }
import ../playing { resume, take_the_chair }
import ../rules/samples { after }
import ../rules/strategy { career }

with test_tabs

test "the roster puts the debtors first, and a name leads to that member's card" {
  tab = take_the_chair()
  tab.click("Members")
  expect tab.texts(css("dialog .link"))[..3] == ["Rosalind Pardo", "Maud Sallow", "Osric Nuttall"]
  cells = tab.texts(css("dialog tbody :is(td, th)")).join("|")
  expect cells.contains("Rosalind Pardo|Books|Mills|Fairs|★|1|4|35%|a spoon museum")
  expect cells.contains("Maud Sallow|Books|Fairs|Ships||1|3|70%|a spoon museum")
  tab.click(css("dialog .link", text: "Osric Nuttall"))
  expect tab.texts(css(".member h2")) == ["Osric Nuttall"] and tab.count(css("dialog")) == 0
}

test "on election night and at the ending, Members can be sorted, and a name leaves it open" {
  set_time_limit(120s)
  tab = resume(after(each(12, 51)))
  tab.click("Members")
  tab.click(css("dialog th button", showing: "Member"))
  names = tab.texts(css("dialog tbody tr > :first-child"))
  expect names.size == 40 and names == names.sorted()
  tab.click(css("dialog tbody :not(:has(*))", text: names[0]))
  expect tab.count(css("dialog tbody tr")) == 40
}

test "after an election, a name leads to that member's card again" {
  tab = resume(after(13))
  tab.click("Members")
  tab.click(css("dialog .link", text: "Bridget Snell"))
  expect tab.texts(css(".member h2")) == ["Bridget Snell"] and tab.count(css("dialog")) == 0
}

test "on every screen, the names in Members can be pressed exactly if there's a card to show" {
  set_time_limit(120s)

  // These are a debate, a result, election night and both endings.
  game = each(after(0), after(1), after(12), after(51), career(1, :lighthouse, _ => false))
  tab = resume(game)
  has_card = tab.is_visible(css(".member"))
  tab.click("Members")
  expect tab.count(css("dialog tbody :is(button, a)")) == (if has_card { 40 } else { 0 })

  name = game.house.members[7].name
  tab.click(css("dialog tbody :not(:has(*))", text: name))
  expect tab.texts(css(".member h2")).has(name) == has_card
  expect tab.is_visible(css("dialog")) == not has_card
}
