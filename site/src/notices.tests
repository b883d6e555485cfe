// Where the page says that the game can't be saved.
import test_tabs { css, wait }
import ./playing {
  count_of, is_in_sight, is_in_window, open_on_a_touch_screen, save_of, seat_named,
  take_the_chair_by_touch, windows,
}
import ./rules/game { Game }
import ./rules/samples { after, four_about_to_break, thrice_warned }

with test_tabs

fn notice() -> Text { css("[role=alert]", showing: "couldn't be saved") }

test "on a phone, the notice that the game can't be saved leaves the count and the button clear" {
  set_time_limit(120s)
  (width, height) = each((390, 664), (320, 568), (844, 390))
  tab = open_on_a_touch_screen(width, height)
  tab.set_storage_full(true)
  tab.tap("Take the chair, I suppose")
  told = tab.bounding_box(notice())
  expect is_in_window(told, width, height)
  expect not tab.bounding_boxes(css(".count, .step")).any(box => box.overlaps(told))

  tab.tap("Call the vote")
  expect tab.texts(css(".stamp")) == ["Passed"] and count_of(tab) == "20 aye, 17 no, 3 abstaining"
  tab.tap("Dismiss")
  expect not tab.is_visible(notice())
}

// Each kind of screen, as a game and the press that leads to it and saves.
fn screen_after_a_save() -> (Game, Text) {
  each(
    (thrice_warned(), css(".call")),
    (four_about_to_break(), css(".step")),
    (after(11), css(".step")),
    (after(50), css(".step")),
    (after(51), css(".step")),
  )
}

test "on any screen and in any window, a notice covers neither the count, a warning nor the button" {
  set_time_limit(120s)
  (game, target) = screen_after_a_save()
  tab = open_on_a_touch_screen(1280, 800)
  tab.store(:local, "chair", save_of(game))
  tab.set_storage_full(true)
  tab.click(target)
  is_sitting = tab.is_visible(css(".count"))

  for (width, height) in windows {
    tab.resize(width, height)
    for distance in [-9000.0, 9000.0] {
      tab.scroll_by(css("main"), 0.0, distance)
      told = tab.bounding_box(notice())
      for box in tab.bounding_boxes(css(".count, .warnings, .step")) {
        expect not box.overlaps(told)
        expect not is_sitting or is_in_window(box, width, height)
      }
    }
  }
}

test "a save that fails far down the page is told of in sight, and clear of the vote" {
  tab = take_the_chair_by_touch(320, 568)
  tab.set_storage_full(true)
  wait(1s)
  tab.tap("Sound out the House")
  expect is_in_sight(tab, notice())

  // The next failure doesn't move the page again.
  tab.tap(css(seat_named("Maud Sallow")))
  wait(1s)
  tab.tap(css(".call"))
  expect is_in_sight(tab, css(".call[aria-pressed=true]"))

  // A dialog, or a save that works, doesn't send a notice back over the vote.
  for target in ["Rules", "Close"] { tab.tap(target) }
  expect not tab.bounding_box(notice()).overlaps(tab.bounding_box(css(".vote-bar")))
  tab.set_storage_full(false)
  wait(1s)
  tab.tap("Back to the order paper")
  expect not tab.is_visible("Dismiss")
}
