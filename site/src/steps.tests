// What the page tests have in common.
import test_tabs { BrowserTab, css, open_tab }

pub fn open_blank() -> BrowserTab { open_tab("/") }

pub fn add_signs(tab: BrowserTab, phrase: Int, labels: Str) {
  tab.type("Signs to add to phrase {phrase}", labels)
  tab.press("enter")
}

// The labels on the editor's cards.
pub fn cards(tab: BrowserTab) -> Text { tab.texts(css(".sign-card .label")).join(" ") }
