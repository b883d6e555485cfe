import test_tabs { css }
import ../playing { count_of, drift, resume, take_the_chair }
import ../rules/strategy { career }

with test_tabs

test "next session's bills are shown with no mood or offers, and then dealt" {
  bills: List<Text> = [
    "Sea Serpent Sanctuary Bill",
    "Footnote Protection Bill",
    "Very Low Bridges Bill",
    "Bunting Excise",
  ]
  tab = take_the_chair()
  expect tab.texts(css(".next-session h3")) == bills
  expect tab.texts(css(".next-session .tag"))
    == ["▲ Books", "▼ Ships", "▲ Books", "▼ Farms", "▲ Mills", "▼ Ships", "▲ Ships", "▼ Fairs"]
  expect tab.texts(css(".revenue")) == ["6 crowns", "2 crowns", "7 crowns", "20 crowns"]
  expect tab.texts(css(".standing")) == ["−2", "+5", "0", "−9"]

  drift(tab, 2)
  tab.click(css(".lead b", text: "Maud Sallow"))
  expect tab.is_visible("Mood: Mariners +1, Revelers −1")
  expect tab.texts(css(".standing")) == ["−2", "+5", "0", "−9"]

  drift(tab, 4)
  expect tab.texts(css(".listing button")) == bills
}

test "every session but the eighth shows the next, and looking ahead changes no count" {
  set_time_limit(120s)
  tab = take_the_chair()
  drift(tab, 32)
  expect tab.is_visible("The Harbor Drainage Bill")
  expect count_of(tab) == "13 aye, 22 no, 5 abstaining"

  drift(tab, 12)
  shown = tab.texts(css(".next-session h3"))
  drift(tab, 1)
  expect tab.is_visible("Session 8 · Vote 1 of 3") and tab.texts(css(".listing button")) == shown
  expect not tab.is_visible("Next session")
}

test "no next session is shown once the great work has passed" {
  tab = resume(career(1, :lighthouse, it => it.is_work_on_floor))
  expect tab.is_visible("Next session")
  tab.click("Call the vote")
  expect not tab.is_visible("Next session")
}
