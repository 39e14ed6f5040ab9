// Steps that the page tests share.
import test_tabs { BrowserTab, open_tab }

pub fn open_sample() -> BrowserTab {
  tab = open_tab("/")
  tab.click("Try a sample reading")
  tab
}

pub fn paste_reading(tab: BrowserTab, author: Str, text: Str) {
  tab.click("Paste a reading")
  tab.paste("Text", text)
  tab.type("Author", author)
  tab.click("Add reading")
}
