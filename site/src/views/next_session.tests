import test_tabs { BrowserTab, css }
import ../playing { count_of, press_on_page, resume, take_the_chair }
import ../rules/samples { after, four_about_to_break }
import ../rules/strategy { career }

with test_tabs

test "next session's bills are shown with no mood or offers, and then dealt" {
  bills: List<Text> = [
    "Sea Serpent Sanctuary Bill",
    "Footnote Protection Bill",
    "Very Low Bridges Bill",
    "Bunting Excise",
  ]
  tab = take_the_chair()
  tab.click("Show all four")
  expect tab.texts(css(".next-session h3")) == bills
  expect tab.texts(css(".next-session .tag"))
    == ["▲ Books", "▼ Ships", "▲ Books", "▼ Farms", "▲ Mills", "▼ Ships", "▲ Ships", "▼ Fairs"]
  expect tab.texts(css(".revenue")) == ["6 crowns", "2 crowns", "7 crowns", "20 crowns"]
  expect tab.texts(css(".standing")) == ["−2", "+5", "0", "−9"]

  press_on_page(tab, 2)
  tab.click(css(".lead b", text: "Maud Sallow"))
  expect tab.is_visible("Mood: Mariners +1, Revelers −1")
  expect tab.texts(css(".standing")) == ["−2", "+5", "0", "−9"]

  press_on_page(tab, 4)
  expect tab.texts(css(".listing button")) == bills
}

test "every session but the eighth shows the next, and looking ahead changes no count" {
  set_time_limit(120s)
  tab = take_the_chair()
  tab.click("Show all four")
  press_on_page(tab, 32)
  expect tab.is_visible("The Harbor Drainage Bill")
  expect count_of(tab) == "13 aye, 22 no, 5 abstaining"

  press_on_page(tab, 12)
  shown = tab.texts(css(".next-session h3"))
  press_on_page(tab, 1)
  expect tab.is_visible("Session 8 · Vote 1 of 3") and tab.texts(css(".listing button")) == shown
  expect not tab.is_visible("Next session")
}

test "no next session is shown once the great work has passed" {
  tab = resume(career(1, :lighthouse, it => it.is_work_on_floor))
  expect tab.is_visible("Next session")
  tab.click("Call the vote")
  expect not tab.is_visible("Next session")
}

// Whether all four bills are inside the agenda's column, which hasn't been scrolled.
fn shows_all_four(tab: BrowserTab) -> Bool {
  column = tab.bounding_box(css(".agenda"))
  tab.texts(css(".next-session h3")).size == 4
    and tab.bounding_box(css(".order-paper")).y == column.y
    and tab.bounding_boxes(css(".next-session li"))
      .all(box => box.height > 0.0 and box.y + box.height <= column.y + column.height)
}

test "in a wide window, one click shows all four of next session's bills without scrolling" {
  set_time_limit(120s)

  // The second has the longest order paper there can be, with a pledge on each bill.
  tab = resume(each(after(0), four_about_to_break()))
  for (width, height) in [(1366, 768), (1366, 650), (1120, 592), (1440, 900), (1920, 950)] {
    tab.resize(width, height)
    expect not shows_all_four(tab)
    (column, button) = (tab.bounding_box(css(".agenda")), tab.bounding_box(css(".fold")))
    expect button.y + button.height <= column.y + column.height <= F64(height)
    tab.click("Show all four")
    expect shows_all_four(tab)
    tab.click("Fold next session away")
  }
}

test "folded, next session leaves the great work's button in sight on a laptop" {
  tab = resume(after(0))
  tab.resize(1366, each(650, 768))
  (today, button) = (tab.bounding_box(css(".today")), tab.bounding_box(css(".work button")))
  expect button.y + button.height <= today.y + today.height
}

test "next session needs no click in a tall window, on a phone, or while a bill can be held over" {
  (game, width, height) = each((after(0), 1440, 928), (after(0), 390, 800), (after(5), 1366, 768))
  tab = resume(game)
  tab.resize(width, height)
  expect shows_all_four(tab) and not tab.is_visible("Show all four")
}
