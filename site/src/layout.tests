// What stays in sight, and what can be reached, in windows of each size.
import test_tabs { BrowserTab, css, wait }
import ./playing {
  expect_vote_in_sight, is_in_sight, is_in_window, pick_member, press_on_page, resume, save_of,
  seat_named, take_the_chair, take_the_chair_by_touch, windows,
}
import ./rules/samples {
  after, four_about_to_break, three_about_to_break_and_overbooked, thrice_warned,
}

with test_tabs

test "every screen fits a phone, and the vote can be called from the foot of the page" {
  set_time_limit(120s)
  tab = take_the_chair()
  tab.resize(360, 740)
  tab.click("Sound out the House")
  expect 0.0 < tab.bounding_box(css(".step")).y < 700.0
  tab.click("Back to the order paper")
  tab.click("Call the vote")
  expect tab.bounding_box(css(".stamp")).y > 0.0

  // These stops are a result, an election, the ending and the opening.
  for presses in [0, 11, 39, 1] {
    press_on_page(tab, presses)
    wait(2s)
    expect not tab.overflows_horizontally(css("html"))
  }
}

test "in a short window, the count and the main button are in sight after every press" {
  set_time_limit(120s)
  (width, height) = each((800, 500), (844, 390))
  tab = take_the_chair()
  tab.resize(width, height)
  expect_vote_in_sight(tab, width, height)
  for _ in 0..6 {
    press_on_page(tab, 1)
    expect_vote_in_sight(tab, width, height)
  }
}

fn expect_vote_fits_every_window(tab: BrowserTab) {
  for (width, height) in windows {
    tab.resize(width, height)
    tab.scroll_by(css(".count"), 0.0, -9000.0)
    expect_vote_in_sight(tab, width, height)

    tab.scroll_by(css(".count"), 0.0, 9000.0)
    expect_vote_in_sight(tab, width, height)
    bar = tab.bounding_box(css(".vote-bar"))
    expect bar.height < F64(height) / 3.0
    for box in tab.bounding_boxes(css(".agenda, .diagram, .lobby")) {
      expect box.y + box.height <= F64(height) and not box.overlaps(bar)
    }
  }
}

test "in any window the vote stays in sight, and the foot of each column can be scrolled clear of it" {
  set_time_limit(120s)

  // These have the longest lines beside the button: a result, a bill that's behind, and the great
  // work unpaid for.
  var game = after(1)
  if each(false, true) {
    game.proceed()
    if each(false, true) { game.bring_up_work() }
  }

  expect_vote_fits_every_window(resume(game))
}

test "the longest warning, and its result, leave the vote in sight in any window" {
  set_time_limit(120s)
  tab = resume(four_about_to_break())
  expect tab.texts(css(".breach")) == [
    "This vote breaks your pledges to Septimus Bellwether, Winifred Applejohn, Cordelia Catchpole and Rosalind Jellicoe.",
  ]
  expect_vote_fits_every_window(tab)
  press_on_page(tab, 1)
  expect tab.count(css(".settlements .broken")) == 4
  expect_vote_fits_every_window(tab)
}

test "the most warnings that can show at once leave the vote in sight in any window" {
  set_time_limit(120s)
  (game, warnings) = each(
    (
      thrice_warned(),
      "This vote breaks your pledge to Wilbur Larkspur. Session 1 would have 2 pledged bills and 1 vote. Session 2 would have 4 pledged bills and 3 votes.",
    ),
    (
      three_about_to_break_and_overbooked(),
      "This vote breaks your pledges to Septimus Bellwether, Winifred Applejohn and Cordelia Catchpole. Session 2 would have 4 pledged bills and 3 votes.",
    ),
  )
  tab = resume(game)
  expect tab.texts(css(".warnings")) == [warnings]
  expect_vote_fits_every_window(tab)
}

test "in any window, the last vote's press brings the first choice of a bill to hold into sight" {
  set_time_limit(120s)

  // These leave one bill, and all four with four broken pledges to report.
  game = each(after(4), four_about_to_break())
  tab = resume(game)
  for (width, height) in windows {
    tab.store(:local, "chair", save_of(game))
    tab.resize(width, height)
    tab.scroll_by(css(".count"), 0.0, 9000.0)
    press_on_page(tab, 1)
    expect_vote_in_sight(tab, width, height)
    choice = tab.bounding_box(css(".choice:first-child"))
    expect is_in_window(choice, width, height)
    expect not choice.overlaps(tab.bounding_box(css(".vote-bar")))
    panel = tab.bounding_box(css(".hold-over"))
    for box in tab.bounding_boxes(css(".omen, .counsel, .settlements p, .member, .order-paper")) {
      expect not box.overlaps(panel)
    }

    expect not tab.overflows_horizontally(css("html"))
  }
}

test "on a phone, the order paper is one tap from the first screen of each debate" {
  tab = take_the_chair_by_touch(390, 800)
  for _ in 0..2 {
    expect is_in_sight(tab, css(".to-order-paper")) and is_in_sight(tab, css(".chamber"))
    tab.tap("Go to the order paper")
    expect is_in_sight(tab, css(".order-paper")) and tab.is_focused(css(".order-paper"))
    press_on_page(tab, 2)
  }

  tab.resize(1280, 800)
  expect not tab.is_visible("Go to the order paper")
}

test "held sideways, a phone has a button at the top that goes to the order paper" {
  (width, height) = each((844, 390), (740, 360), (915, 412))
  tab = take_the_chair_by_touch(width, height)
  expect is_in_sight(tab, css(".to-order-paper"))
  tab.tap("Go to the order paper")
  expect is_in_sight(tab, css(".order-paper header")) and is_in_sight(tab, css(".on-floor"))
}

test "in any window, the order paper starts in sight, or a button goes to it" {
  set_time_limit(120s)

  // A session's last result has the most above the order paper.
  tab = resume(after(each(0, 5)))
  for (width, height) in windows {
    tab.resize(width, height)
    tab.scroll_by(css(".count"), 0.0, -9000.0)
    if is_in_sight(tab, css(".order-paper header")) { continue }
    tab.click("Go to the order paper")
    expect is_in_sight(tab, css(".order-paper header"))
  }
}

test "on a phone, a tapped member's card comes into sight, and the chamber stays in it" {
  tab = take_the_chair_by_touch(390, 800)
  if each(true, false) {
    tab.tap(css(seat_named("Maud Sallow")))
  } else {
    tab.tap("Members")
    tab.tap(css("dialog .link", text: "Maud Sallow"))
  }

  expect tab.texts(css(".member h2")) == ["Maud Sallow"]
  expect is_in_sight(tab, css(".member")) and is_in_sight(tab, css(".chamber"))
}

test "held sideways, a phone shows a tapped member's card from its top, and a tablet all of it" {
  set_time_limit(120s)
  (width, height) = each((844, 390), (740, 360), (915, 412), (1024, 768))
  tab = take_the_chair_by_touch(width, height)
  for name in ["Ravi Jupp", "Maud Sallow"] {
    if name == "Ravi Jupp" {
      tab.tap(css(seat_named(name)))
    } else {
      tab.tap("Members")
      tab.tap(css("dialog .link", text: name))
    }

    expect tab.texts(css(".member h2")) == [name] and is_in_sight(tab, css(".member h2"))
    if height == 768 {
      expect is_in_sight(tab, css(".member"))
    } else {
      expect tab.bounding_box(css(".member")).y.abs() < 1.0
    }
  }
}

test "where the card is beside the chamber, clicking a member doesn't move the page" {
  tab = take_the_chair()
  tab.resize(1366, 768)
  before = tab.bounding_boxes(css(".masthead, .chamber, .member"))
  pick_member(tab, "Ravi Jupp")
  expect tab.texts(css(".member h2")) == ["Ravi Jupp"]
  expect tab.bounding_boxes(css(".masthead, .chamber, .member")) == before
}

// Where the card is, and whether it fits, are measured, so this knows none of the layout's widths.
fn expect_card_to_follow(tab: BrowserTab, name: Str, pick: fn()) {
  tab.scroll_by(css(".count"), 0.0, -9000.0)
  chamber = tab.bounding_box(css(".chamber"))
  pick()
  (card, bar) = (tab.bounding_box(css(".member")), tab.bounding_box(css(".vote-bar")))
  now = tab.bounding_box(css(".chamber"))
  expect tab.texts(css(".member h2")) == [name]
  if card.y < now.y + now.height {
    expect now == chamber
  } else if card.height <= bar.y {
    expect -1.0 < card.y and card.y + card.height < bar.y + 1.0
  } else {
    expect card.y.abs() < 1.0
  }
}

test "in any window, a member's card that's below the chamber comes into sight when they're picked" {
  set_time_limit(120s)
  is_by_name = each(false, true)
  tab = take_the_chair()

  // In the first two the card only just fits. In the third the chamber moves under the pointer.
  for at, (width, height) in [(844, 455), (390, 510), (800, 1000)] + windows {
    name = if at % 2 == 0 { "Ravi Jupp" } else { "Maud Sallow" }
    tab.resize(width, height)
    expect_card_to_follow(tab, name, () => {
      if is_by_name {
        tab.click("Members")
        tab.click(css("dialog .link", text: name))
      } else {
        pick_member(tab, name)
      }
    })
  }
}

test "a name in Members brings up the card, even after a scroll over the open table" {
  tab = take_the_chair_by_touch(844, 390)
  expect_card_to_follow(tab, "Maud Sallow", () => {
    tab.tap("Members")
    tab.scroll_by(css("dialog h2"), 0.0, 9000.0)
    tab.tap(css("dialog .link", text: "Maud Sallow"))
  })
}

test "the order paper has a button only in a narrow window, and next session only in a wide, short one" {
  tab = take_the_chair()
  for (width, height, buttons) in [
    (1119, 927, (true, false)),
    (1120, 927, (false, true)),
    (1800, 1000, (false, true)),
    (1800, 1055, (false, true)),
    (1120, 928, (false, false)),
    (1799, 1000, (false, false)),
    (1800, 1056, (false, false)),
  ] {
    tab.resize(width, height)
    expect (tab.is_visible("Go to the order paper"), tab.is_visible("Show all four")) == buttons
  }
}
