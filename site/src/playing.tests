// What the page tests share. They play parliament No. 1, whose counts were worked out apart from
// this code, from its members' interests. Its first debtors are Rosalind Pardo, Maud Sallow and
// Osric Nuttall. A helper whose name ends in `_on_page` does by clicks what its namesake in
// rules/samples.tests does to a game.
import json
import test_tabs { BoundingBox, BrowserTab, css, open_blank_tab, open_tab }
import ./rules/game { Game }

// Common windows, and those on each side of a width or a height at which the layout changes.
pub const windows: List<(Int, Int)> = [
  (1024, 600), (1280, 450), (1366, 650), (1920, 1080), (768, 1024), (667, 375), (568, 320),
  (390, 800), (320, 568), (559, 400), (560, 400), (671, 500), (672, 500), (1119, 700), (1120, 591),
  (1120, 592), (1359, 720), (1360, 719), (1360, 720), (1366, 768), (1800, 850),
]

pub fn take_the_chair(parliament: Int = 1) -> BrowserTab {
  tab = open_tab("/")
  tab.type("Parliament No.", "{parliament}")
  tab.click("Take the chair, I suppose")
  tab
}

pub fn open_on_a_touch_screen(width: Int, height: Int) -> BrowserTab {
  tab = open_blank_tab()
  tab.add_touch_screen()
  tab.resize(width, height)
  tab.visit("/")
  tab.type("Parliament No.", "1")
  tab
}

pub fn take_the_chair_by_touch(width: Int, height: Int) -> BrowserTab {
  tab = open_on_a_touch_screen(width, height)
  tab.tap("Take the chair, I suppose")
  tab
}

// What the browser holds when this game is saved.
pub fn save_of(game: Game) -> Text { "\{\"game\":{json.encode(game)}}" }

// Opens the page with this game saved.
pub fn resume(game: Game) -> BrowserTab { resume_save(save_of(game)) }

pub fn resume_save(save: Str) -> BrowserTab {
  tab = open_tab("/")
  tab.store(:local, "chair", save)
  tab.reload()
  tab
}

pub fn count_of(tab: BrowserTab) -> Text { tab.texts(css(".count p")).join(", ") }

// The crowns in the treasury, and then the favors owed.
pub fn fortune_of(tab: BrowserTab) -> List<Text> { tab.texts(css(".fortune dd")) }

// Presses the main button this many times, and does nothing else. A vote takes two presses.
pub fn press_on_page(tab: BrowserTab, presses: Int) {
  for _ in 0..presses { tab.click(css(".step")) }
}

// The number in an element's inline style, such as the length of a bar.
pub fn length_of(tab: BrowserTab, selector: Str) -> Int? {
  style = try tab.attribute(css(selector), "style")
  style.bytes.filter(byte => byte.is_digit()).utf8_lossy().to_int()
}

pub fn seat_named(name: Str) -> Text { ".seat[aria-label^='{name}']" }

// Clicks the member in the chamber, which brings up their card.
pub fn pick_member(tab: BrowserTab, name: Str) { tab.click(css(seat_named(name))) }

pub fn pledge_on_page(tab: BrowserTab, name: Str, bill: Str) {
  pick_member(tab, name)
  tab.click(css(".lever.pledge"))
  tab.click(css(".pledge-menu b", text: bill))
}

// The bills that this member's card offers to pledge them.
pub fn choices_for(tab: BrowserTab, name: Str) -> List<Text> {
  pick_member(tab, name)
  if tab.is_disabled(css(".lever.pledge")) { return [] }
  tab.click(css(".lever.pledge"))
  bills = tab.texts(css(".pledge-menu b"))
  tab.press("escape")
  bills
}

pub fn is_in_window(box: BoundingBox, width: Int, height: Int) -> Bool {
  0.0 <= box.x
    and box.x + box.width <= F64(width)
    and 0.0 <= box.y
    and box.y + box.height <= F64(height)
}

// Whether all of this shows between the top of the window and the vote bar.
pub fn is_in_sight(tab: BrowserTab, target: Str) -> Bool {
  box = tab.bounding_box(target)
  0.0 <= box.y and box.y + box.height <= tab.bounding_box(css(".vote-bar")).y
}

pub fn expect_vote_in_sight(tab: BrowserTab, width: Int, height: Int) {
  for box in tab.bounding_boxes(css(".count, .count p, .step, .warnings")) {
    expect is_in_window(box, width, height)
  }
}
