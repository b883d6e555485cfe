import test_tabs { css }
import ../playing { take_the_chair }

with test_tabs

test "the roster puts the debtors first, and a name leads to that member's card" {
  tab = take_the_chair()
  tab.click("Members")
  expect tab.texts(css("dialog .link"))[..3] == ["Rosalind Pardo", "Maud Sallow", "Osric Nuttall"]
  cells = tab.texts(css("dialog tbody :is(td, th)")).join("|")
  expect cells.contains("Rosalind Pardo|Books|Mills|Fairs|★|1|4|35%|a spoon museum")
  expect cells.contains("Maud Sallow|Books|Fairs|Ships||1|3|70%|a spoon museum")
  tab.click(css("dialog .link", text: "Osric Nuttall"))
  expect tab.texts(css(".member h2")) == ["Osric Nuttall"] and tab.count(css("dialog")) == 0
}
