// Steps that the page tests share.
import test_tabs { BrowserTab, css, open_tab }

pub fn open_sample() -> BrowserTab {
  tab = open_tab("/")
  tab.click("Try a sample reading")
  tab
}

pub fn paste_reading(tab: BrowserTab, author: Str, text: Str) {
  tab.click("Paste a reading")
  tab.paste("Text", text)
  tab.type("Author", author)
  tab.click("Add reading")
}

// Fills in a reading by Reed, but doesn't add it. In `text`, " / " is a line break.
pub fn draft_reading(text: Str) -> BrowserTab {
  tab = open_tab("/")
  tab.resize(1280, 2000)
  tab.click("Paste a reading")
  tab.paste("Text", text.replace(" / ", "\n"))
  tab.type("Author", "Reed")
  tab
}

// A speaker's name heads both pages, so it's taken for a header.
pub const hamlet = "[p. 41] / HAMLET / I loved you once. / OPHELIA / You made me believe so. / [p. 42] / HAMLET / Thou should have doubted him."

// Two notes come between the halves of a word.
pub const rents = "[p. 41] / Rents rose.12 They lost their inde- / 12 See Darby. He gives no figures / for the south. / 13 Ibid. / 41 / [p. 42] / pendence at last."

pub fn open_reading(text: Str) -> BrowserTab {
  tab = draft_reading(text)
  tab.click("Add reading")
  tab
}

pub fn pages(tab: BrowserTab) -> List<Text> { tab.texts(css(".folio")) }

// A word in the reader.
pub fn piece(text: Str) -> Text { css(".piece", text: text) }

// A word in the passage that's being trimmed.
pub fn word(text: Str) -> Text { css(".word", text: text) }

pub fn clip(tab: BrowserTab, first: Str, last: Str) {
  tab.click(piece(first))
  tab.click(piece(last))
}

pub fn quotations(tab: BrowserTab) -> List<Text> { tab.texts(css(".cited")) }

// What the listed quotations are marked with.
pub fn doubts(tab: BrowserTab) -> List<Text> { tab.texts(css(".doubts .badge")) }

pub fn add_chapter(tab: BrowserTab, title: Str) {
  tab.click("New chapter")
  tab.type("Chapter title", title)
  tab.press("enter")
}

// Two chapters, and three quotations from two readings. The one by Reed is in no chapter.
pub fn open_thesis() -> BrowserTab {
  tab = open_sample()
  clip(tab, "widow", "geese")
  tab.click(word("six"))
  add_chapter(tab, "Before")
  clip(tab, "fen", "drainers.")
  add_chapter(tab, "After")
  paste_reading(tab, "Reed", "[p. 3]\nEels\n---\nswim.")
  clip(tab, "Eels", "swim.")
  tab
}

// One quotation, over two pages whose numbers MLA and Chicago shorten.
pub fn open_range() -> BrowserTab {
  tab = open_reading("[p. 241] / Rents rose and / [p. 242] / wages fell.")
  clip(tab, "Rents", "fell.")
  tab
}

// Leaves the tab on the Export screen.
pub fn pick_style(tab: BrowserTab, style: Str) {
  tab.click("Export")
  tab.type("Citation style", style)
}

// The export's quotations, each with what follows it. Leaves the tab on the Export screen.
pub fn exported(tab: BrowserTab) -> List<Text> {
  tab.click("Export")
  tab.texts(css(".manuscript p:not(.source)"))
}
