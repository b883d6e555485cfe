// What the page tests share. They play parliament No. 1, whose counts were worked out apart from
// this code, from its members' interests. Its first debtors are Rosalind Pardo, Maud Sallow and
// Osric Nuttall.
import test_tabs { BrowserTab, css, open_tab }

pub fn take_the_chair() -> BrowserTab { open_tab("/") }

pub fn count_of(tab: BrowserTab) -> Text { tab.texts(css(".count p")).join(", ") }

// The crowns in the treasury, and then the favors owed.
pub fn fortune_of(tab: BrowserTab) -> List<Text> { tab.texts(css(".fortune dd")) }
