import test_tabs { css, open_tab }

with test_tabs

test "the chamber seats forty members, of whom three owe a favor" {
  tab = open_tab("/")
  expect tab.count(css(".seat")) == 40
  expect tab.count(css(".seat .coin")) == 3
}
