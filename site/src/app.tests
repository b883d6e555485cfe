import test_tabs { BrowserTab, css, open_tab, role }
import ./playing { count_of, fortune_of, press_on_page, save_of, take_the_chair }
import ./rules/samples { after }

with test_tabs

test "the chamber seats forty members, of whom three owe a favor" {
  tab = take_the_chair()
  expect tab.count(css(".seat")) == 40
  expect tab.count(css(".seat .coin")) == 3
}

test "the example in README.md plays out as it's shown" {
  tab = take_the_chair()
  expect tab.is_visible("The Great Lighthouse") and tab.is_visible("The Sober Regattas Bill")
  expect count_of(tab) == "20 aye, 17 no, 3 abstaining"
  tab.click("Call the vote")
  expect tab.is_visible("The ayes have it. The treasury gains 6 crowns, and you earn 2 favors.")

  tab.click("Next bill")
  tab.click("Take up the Encyclopedias as Ballast Bill")
  expect count_of(tab) == "18 aye, 19 no, 3 abstaining"
  expect tab.has_text(css(".on-floor"), "5 crowns")

  tab.click(role(:tab, "Both 1"))
  tab.click(css(".lead b", text: "Maud Sallow"))
  expect tab.is_visible("At stake: 1 favor, 1 of 3 projects, 4 crowns")
  expect count_of(tab) == "19 aye, 18 no, 3 abstaining"
  tab.click("Call the vote")
  expect fortune_of(tab) == ["7", "7"]
}

test "the Speaker saves for the great work that was chosen" {
  tab = open_tab("/")
  tab.click("Royal Observatory")
  tab.click("Take the chair, I suppose")
  expect tab.is_visible("0 of 120 crowns")
}

test "a game can't start without a proper number" {
  tab = open_tab("/")
  tab.type("Parliament No.", each("", "0", "10000", "twelve"))
  tab.press("enter")
  expect tab.is_disabled("Take the chair, I suppose")
  expect tab.is_visible("Choose a number from 1 to 9999.")
}

test "starting over asks first" {
  tab = take_the_chair()
  tab.click("Call the vote")
  tab.click("Start over")
  tab.click("Stay in the chair")
  expect fortune_of(tab) == ["6", "5"]
  tab.click("Start over")
  tab.click("Climb out")
  expect tab.is_visible("Take the chair, I suppose")
}

test "a Speaker who only calls the votes is Speaker for life" {
  tab = take_the_chair()
  press_on_page(tab, 24 * 2 + 3)
  expect tab.is_visible("Speaker for life")
  [earned, called, lost, cancelled, left] = tab.texts(css(".record dd"))
      .filter_map(figure => figure.to_int())
    else panic("the record should have five figures")
  expect called == 0 and cancelled == 0 and lost > 0 and earned == lost + left
  expect fortune_of(tab)[1] == "{left}"
  treasury = fortune_of(tab)[0].to_int() else panic("the treasury should be a number")
  expect tab.has_text(css(".story"), "on paper, {60 - treasury} crowns short.")
  tab.click("Get dragged back in")
  expect tab.is_visible("Take the chair, I suppose")
}

fn speaks_of_risk(tab: BrowserTab, selector: Str) -> Bool {
  text = tab.texts(css(selector)).join(" ").lower_ascii()
  ["risk", "%", "safe", "shaky", "perilous"].any(word => text.contains(word))
}

test "the page speaks of a seat's risk exactly while an election is still to come" {
  set_time_limit(120s)
  steps = List.filled_by(52, after)
  expect steps[51].stage is :stuck
  tab = open_tab("/")

  // These are the first election and a debate before it, every step from the last vote of session 6
  // to the first result of session 7, and then session 8 and the ending.
  for presses in [2, 12, 36, 37, 38, 39, 40, 45, 51] {
    game = steps[presses]
    is_ahead = steps[presses + 1..].any(later => later.stage is :election(_))
    tab.store(:local, "chair", save_of(game))

    if game.stage is (:debate | :result(_)) {
      expect speaks_of_risk(tab, ".member") == is_ahead
      expect tab.is_visible("No more elections") == not is_ahead
    }

    if game.stage is :debate {
      tab.click(css("[role=tab]:nth-child(2)"))
      expect tab.count(css(".lead")) > 0 and speaks_of_risk(tab, ".whip") == is_ahead
    }

    tab.click("Members")
    expect speaks_of_risk(tab, "dialog") == is_ahead
    if not is_ahead {
      expect not speaks_of_risk(tab, ".page")
      expect tab.count(css(".at-risk, [class*=footing]")) == 0
    }

    tab.click("Close")
  }
}

test "no sequence of clicks breaks the page" {
  set_time_limit(120s)
  tab = take_the_chair()
  press_on_page(tab, each(0, 10))
  tab.run_random_steps(80)
}
