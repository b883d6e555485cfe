import test_tabs { css }
import ../playing { press_on_page, take_the_chair }

with test_tabs

// The start of each tooltip that only a pointer can show, and the words that say the same in the
// rules.
const explanations: List<(Text, Text)> = [
  ("An election follows session", "They follow sessions 2, 4 and 6."),
  ("Their favor would sway", "Those marked ★ will change a vote on it."),
  ("Its margin, unaided, if you take it up now", "“now” if you take it up now"),
  ("Its margin, unaided, if the bill on the floor", "“next” if the bill on the floor passes first"),
]

test "every tooltip can be reached by the keyboard, or is in the rules" {
  tab = take_the_chair()

  // These are a debate, a result, an election and the ending.
  press_on_page(tab, each(2, 3, 12, 51))
  tab.click("Rules")
  explained = explanations.filter(((_, words)) => tab.has_text(css("dialog"), words))
  tab.press("escape")

  exceptions = explained.map(((tip, _)) => ", [data-tip^='{tip}']").join("")
  expect tab.count(css("[data-tip]")) > 0
  expect tab.texts(css("[data-tip]:not(button, a, input, [tabindex='0']{exceptions})")) == []
}

test "the rules explain next session, holding over, pledges and grudges" {
  tab = take_the_chair()
  tab.click("Rules")
  for title in [
    "Next session",
    "Holding a bill over",
    "Giving a pledge",
    "Pledging too much",
    "Settling a pledge",
    "Grudges",
  ] {
    expect tab.texts(css("dialog h3")).has(title)
  }
}
