import test_tabs { css }
import ../playing { drift, take_the_chair }

with test_tabs

test "sponsors and those who got a project send their thanks" {
  tab = take_the_chair()
  tab.click("Call the vote")
  expect tab.texts(css(".thanks b")) == ["Octavia Thrupp", "Hugo Dunnock"]
  tab.click("Next bill")

  // Osric Nuttall pays one favor and owes a new one, which leaves his debt as it was.
  for target in ["#seat-12", ".call", "#seat-26", ".call", ".attach"] { tab.click(css(target)) }
  expect tab.count(css(".prospect")) == 5
  tab.click("Call the vote")
  expect tab.texts(css(".thanks span")) == List.filled(5, "+1 favor")
  expect tab.is_visible("Moot Point has a bandstand at last.")
}

test "nobody is grateful for a bill that falls" {
  tab = take_the_chair()
  drift(tab, 3)
  expect tab.count(css(".thanks")) == 0
}
