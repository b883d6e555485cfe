import test_tabs { BrowserTab, css, open_tab, wait }
import ./playing {
  count_of, fortune_of, open_on_a_touch_screen, pick_member, press_on_page, resume, save_of,
  seat_named, take_the_chair, windows,
}
import ./rules/game { Game }
import ./rules/samples { after, four_about_to_break, thrice_warned }

with test_tabs

test "the chamber seats forty members, of whom three owe a favor" {
  tab = take_the_chair()
  expect tab.count(css(".seat")) == 40
  expect tab.count(css(".seat .coin")) == 3
}

test "the Speaker saves for the great work that was chosen" {
  tab = open_tab("/")
  tab.click("Royal Observatory")
  tab.click("Take the chair, I suppose")
  expect tab.is_visible("0 of 120 crowns")
}

test "a game can't start without a proper number" {
  tab = open_tab("/")
  tab.type("Parliament No.", each("", "0", "10000", "twelve"))
  tab.press("enter")
  expect tab.is_disabled("Take the chair, I suppose")
  expect tab.is_visible("Choose a number from 1 to 9999.")
}

test "starting over asks first" {
  tab = take_the_chair()
  tab.click("Call the vote")
  tab.click("Start over")
  tab.click("Stay in the chair")
  expect fortune_of(tab) == ["6", "5"]
  tab.click("Start over")
  tab.click("Climb out")
  expect tab.is_visible("Take the chair, I suppose")
}

test "a Speaker who only calls the votes is Speaker for life" {
  tab = take_the_chair()
  press_on_page(tab, 24 * 2 + 3)
  expect tab.is_visible("Speaker for life")
  [earned, called, lost, cancelled, left] = tab.texts(css(".record dd"))
      .filter_map(figure => figure.to_int())
    else panic("the record should have five figures")
  expect called == 0 and cancelled == 0 and lost > 0 and earned == lost + left
  expect fortune_of(tab)[1] == "{left}"
  treasury = fortune_of(tab)[0].to_int() else panic("the treasury should be a number")
  expect tab.has_text(css(".story"), "on paper, {60 - treasury} crowns short.")
  tab.click("Get dragged back in")
  expect tab.is_visible("Take the chair, I suppose")
}

fn speaks_of_risk(tab: BrowserTab, selector: Str) -> Bool {
  text = tab.texts(css(selector)).join(" ").lower_ascii()
  ["risk", "%", "safe", "shaky", "perilous"].any(word => text.contains(word))
}

test "the page speaks of a seat's risk exactly while an election is still to come" {
  set_time_limit(120s)
  steps = List.filled_by(52, after)
  expect steps[51].stage is :stuck
  tab = open_tab("/")

  // These are the first election and a debate before it, every step from the last vote of session 6
  // to the first result of session 7, and then session 8 and the ending.
  for presses in [2, 12, 36, 37, 38, 39, 40, 45, 51] {
    game = steps[presses]
    is_ahead = steps[presses + 1..].any(later => later.stage is :election(_))
    tab.store(:local, "chair", save_of(game))

    if game.stage is (:debate | :result(_)) {
      expect speaks_of_risk(tab, ".member") == is_ahead
      expect tab.is_visible("No more elections") == not is_ahead
    }

    if game.stage is :debate {
      tab.click(css("[role=tab]:nth-child(2)"))
      expect tab.count(css(".lead")) > 0 and speaks_of_risk(tab, ".whip") == is_ahead
    }

    tab.click("Members")
    expect speaks_of_risk(tab, "dialog") == is_ahead
    if not is_ahead {
      expect not speaks_of_risk(tab, ".page")
      expect tab.count(css(".at-risk, [class*=footing]")) == 0
    }

    tab.click("Close")
  }
}

test "every screen fits a phone, and the vote can be called from the foot of the page" {
  set_time_limit(120s)
  tab = take_the_chair()
  tab.resize(360, 740)
  tab.click("Sound out the House")
  expect 0.0 < tab.bounding_box(css(".step")).y < 700.0
  tab.click("Back to the order paper")
  tab.click("Call the vote")
  expect tab.bounding_box(css(".stamp")).y > 0.0

  // These stops are a result, an election, the ending and the opening.
  for presses in [0, 11, 39, 1] {
    press_on_page(tab, presses)
    wait(2s)
    expect not tab.overflows_horizontally(css("html"))
  }
}

// Whether all of this is on a phone's screen, above the vote bar.
fn is_in_sight(tab: BrowserTab, selector: Str) -> Bool {
  box = tab.bounding_box(css(selector))
  0.0 <= box.y and box.y + box.height <= tab.bounding_box(css(".vote-bar")).y
}

fn take_the_chair_by_touch(width: Int, height: Int) -> BrowserTab {
  tab = open_on_a_touch_screen(width, height)
  tab.tap("Take the chair, I suppose")
  tab
}

test "on a phone, the order paper is one tap from the first screen of each debate" {
  tab = take_the_chair_by_touch(390, 800)
  for _ in 0..2 {
    expect is_in_sight(tab, ".to-order-paper") and is_in_sight(tab, ".chamber")
    tab.tap("Go to the order paper")
    expect is_in_sight(tab, ".order-paper") and tab.is_focused(css(".order-paper"))
    press_on_page(tab, 2)
  }

  tab.resize(1280, 800)
  expect not tab.is_visible("Go to the order paper")
}

test "on a phone, a tapped member's card comes into sight, and the chamber stays in it" {
  tab = take_the_chair_by_touch(390, 800)
  if each(true, false) {
    tab.tap(css(seat_named("Maud Sallow")))
  } else {
    tab.tap("Members")
    tab.tap(css("dialog .link", text: "Maud Sallow"))
  }

  expect tab.texts(css(".member h2")) == ["Maud Sallow"]
  expect is_in_sight(tab, ".member") and is_in_sight(tab, ".chamber")
}

test "held sideways, a phone shows a tapped member's card from its top, and a tablet all of it" {
  set_time_limit(120s)
  (width, height) = each((844, 390), (740, 360), (915, 412), (1024, 768))
  tab = take_the_chair_by_touch(width, height)
  for name in ["Ravi Jupp", "Maud Sallow"] {
    if name == "Ravi Jupp" {
      tab.tap(css(seat_named(name)))
    } else {
      tab.tap("Members")
      tab.tap(css("dialog .link", text: name))
    }

    expect tab.texts(css(".member h2")) == [name] and is_in_sight(tab, ".member h2")
    if height == 768 {
      expect is_in_sight(tab, ".member")
    } else {
      expect tab.bounding_box(css(".member")).y.abs() < 1.0
    }
  }
}

test "held sideways, a phone has a button at the top that goes to the order paper" {
  (width, height) = each((844, 390), (740, 360), (915, 412))
  tab = take_the_chair_by_touch(width, height)
  expect is_in_sight(tab, ".to-order-paper")
  tab.tap("Go to the order paper")
  expect is_in_sight(tab, ".order-paper header") and is_in_sight(tab, ".on-floor")
}

test "where the card is beside the chamber, clicking a member doesn't move the page" {
  tab = take_the_chair()
  tab.resize(1366, 768)
  before = tab.bounding_boxes(css(".masthead, .chamber, .member"))
  pick_member(tab, "Ravi Jupp")
  expect tab.texts(css(".member h2")) == ["Ravi Jupp"]
  expect tab.bounding_boxes(css(".masthead, .chamber, .member")) == before
}

// Where the card is, and whether it fits, are measured, so this knows none of the layout's widths.
fn expect_card_to_follow(tab: BrowserTab, name: Str, pick: fn()) {
  tab.scroll_by(css(".count"), 0.0, -9000.0)
  chamber = tab.bounding_box(css(".chamber"))
  pick()
  (card, bar) = (tab.bounding_box(css(".member")), tab.bounding_box(css(".vote-bar")))
  now = tab.bounding_box(css(".chamber"))
  expect tab.texts(css(".member h2")) == [name]
  if card.y < now.y + now.height {
    expect now == chamber
  } else if card.height <= bar.y {
    expect -1.0 < card.y and card.y + card.height < bar.y + 1.0
  } else {
    expect card.y.abs() < 1.0
  }
}

test "in any window, a member's card that's below the chamber comes into sight when they're picked" {
  set_time_limit(120s)
  is_by_name = each(false, true)
  tab = take_the_chair()

  // In the first two the card only just fits. In the third the chamber moves under the pointer.
  for at, (width, height) in [(844, 455), (390, 510), (800, 1000)] + windows {
    name = if at % 2 == 0 { "Ravi Jupp" } else { "Maud Sallow" }
    tab.resize(width, height)
    expect_card_to_follow(tab, name, () => {
      if is_by_name {
        tab.click("Members")
        tab.click(css("dialog .link", text: name))
      } else {
        pick_member(tab, name)
      }
    })
  }
}

test "a name in Members brings up the card, even after a scroll over the open table" {
  tab = take_the_chair_by_touch(844, 390)
  expect_card_to_follow(tab, "Maud Sallow", () => {
    tab.tap("Members")
    tab.scroll_by(css("dialog h2"), 0.0, 9000.0)
    tab.tap(css("dialog .link", text: "Maud Sallow"))
  })
}

test "in any window, the order paper starts in sight, or a button goes to it" {
  set_time_limit(120s)

  // A session's last result has the most above the order paper.
  tab = resume(after(each(0, 5)))
  for (width, height) in windows {
    tab.resize(width, height)
    tab.scroll_by(css(".count"), 0.0, -9000.0)
    if is_in_sight(tab, ".order-paper header") { continue }
    tab.click("Go to the order paper")
    expect is_in_sight(tab, ".order-paper header")
  }
}

test "no sequence of clicks breaks the page" {
  set_time_limit(120s)
  tab = take_the_chair()
  press_on_page(tab, each(0, 10))
  tab.run_random_steps(80)
}

fn notice() -> Text { css("[role=alert]", showing: "couldn't be saved") }

test "on a phone, the notice that the game can't be saved leaves the count and the button clear" {
  set_time_limit(120s)
  (width, height) = each((390, 664), (320, 568), (844, 390))
  tab = open_on_a_touch_screen(width, height)
  tab.set_storage_full(true)
  tab.tap("Take the chair, I suppose")
  told = tab.bounding_box(notice())
  expect 0.0 <= told.y and told.y + told.height <= F64(height)
  expect not tab.bounding_boxes(css(".count, .step")).any(box => box.overlaps(told))

  tab.tap("Call the vote")
  expect tab.texts(css(".stamp")) == ["Passed"] and count_of(tab) == "20 aye, 17 no, 3 abstaining"
  tab.tap("Dismiss")
  expect not tab.is_visible(notice())
}

// Each kind of screen, as a game and the press that leads to it and saves.
fn screen_after_a_save() -> (Game, Text) {
  each(
    (thrice_warned(), css(".call")),
    (four_about_to_break(), css(".step")),
    (after(11), css(".step")),
    (after(50), css(".step")),
    (after(51), css(".step")),
  )
}

test "on any screen and in any window, a notice covers neither the count, a warning nor the button" {
  set_time_limit(120s)
  (game, target) = screen_after_a_save()
  tab = open_on_a_touch_screen(1280, 800)
  tab.store(:local, "chair", save_of(game))
  tab.set_storage_full(true)
  tab.click(target)
  is_sitting = tab.is_visible(css(".count"))

  for (width, height) in windows {
    tab.resize(width, height)
    for distance in [-9000.0, 9000.0] {
      tab.scroll_by(css("main"), 0.0, distance)
      told = tab.bounding_box(notice())
      for box in tab.bounding_boxes(css(".count, .warnings, .step")) {
        expect not box.overlaps(told)
        expect not is_sitting or (0.0 <= box.y and box.y + box.height <= F64(height))
      }
    }
  }
}

test "a save that fails far down the page is told of in sight, and clear of the vote" {
  tab = take_the_chair_by_touch(320, 568)
  tab.set_storage_full(true)
  wait(1s)
  tab.tap("Sound out the House")
  told = tab.bounding_box(notice())
  expect 0.0 <= told.y and told.y + told.height <= tab.bounding_box(css(".vote-bar")).y

  // The next failure doesn't move the page again.
  tab.tap(css(seat_named("Maud Sallow")))
  wait(1s)
  tab.tap(css(".call"))
  expect is_in_sight(tab, ".call[aria-pressed=true]")

  // A dialog, or a save that works, doesn't send a notice back over the vote.
  for target in ["Rules", "Close"] { tab.tap(target) }
  expect not tab.bounding_box(notice()).overlaps(tab.bounding_box(css(".vote-bar")))
  tab.set_storage_full(false)
  wait(1s)
  tab.tap("Back to the order paper")
  expect not tab.is_visible("Dismiss")
}
