// Steps that the page tests share.
import test_tabs { BrowserTab, css, open_tab }
import ./texts { pasted }

pub fn open_sample() -> BrowserTab {
  tab = open_tab("/")
  tab.click("Try a sample reading")
  tab
}

pub fn paste_reading(tab: BrowserTab, author: Str, text: Str) {
  tab.click("Paste a reading")
  tab.paste("Text", text)
  tab.type("Author", author)
  tab.click("Add reading")
}

// Fills in a reading by Reed, but doesn't add it. `text` is written as for `pasted`, and may have
// a space on each side of a "/".
pub fn draft_reading(text: Str) -> BrowserTab {
  tab = open_tab("/")
  tab.resize(1280, 2000)
  tab.click("Paste a reading")
  tab.paste("Text", pasted(text.replace(" / ", "/")))
  tab.type("Author", "Reed")
  tab
}

pub fn open_reading(text: Str) -> BrowserTab {
  tab = draft_reading(text)
  tab.click("Add reading")
  tab
}

pub fn pages(tab: BrowserTab) -> List<Text> { tab.texts(css(".folio")) }

// A word in the reader.
pub fn piece(text: Str) -> Text { css(".piece", text: text) }

// A word in the passage that's being trimmed.
pub fn word(text: Str) -> Text { css(".word", text: text) }

pub fn clip(tab: BrowserTab, first: Str, last: Str) {
  tab.click(piece(first))
  tab.click(piece(last))
}

pub fn quotations(tab: BrowserTab) -> List<Text> { tab.texts(css(".cited")) }

// What the listed quotations are marked with.
pub fn doubts(tab: BrowserTab) -> List<Text> { tab.texts(css(".doubts .badge")) }

pub fn add_chapter(tab: BrowserTab, title: Str) {
  tab.click("New chapter")
  tab.type("Chapter title", title)
  tab.press("enter")
}

// Two chapters, and three quotations from two readings. The one by Reed is in no chapter.
pub fn open_thesis() -> BrowserTab {
  tab = open_sample()
  clip(tab, "widow", "geese")
  tab.click(word("six"))
  add_chapter(tab, "Before")
  clip(tab, "fen", "drainers.")
  add_chapter(tab, "After")
  paste_reading(tab, "Reed", "[p. 3]\nEels\n---\nswim.")
  clip(tab, "Eels", "swim.")
  tab
}

// One quotation, over two pages whose numbers MLA and Chicago shorten.
pub fn open_range() -> BrowserTab {
  tab = open_reading("[p. 241] / Rents rose and / [p. 242] / wages fell.")
  clip(tab, "Rents", "fell.")
  tab
}

// Leaves the tab on the Export screen.
pub fn pick_style(tab: BrowserTab, style: Str) {
  tab.click("Export")
  tab.type("Citation style", style)
}

// The export's quotations, each with what follows it. Leaves the tab on the Export screen.
pub fn exported(tab: BrowserTab) -> List<Text> {
  tab.click("Export")
  tab.texts(css(".manuscript p:not(.source)"))
}

pub const export_formats: List<Text> = ["Word", "Plain text", "Markdown", "LaTeX"]

// The contents of the export in each format. Leaves the tab on the Export screen.
pub fn download_each_format(tab: BrowserTab) -> List<List<u8>> {
  tab.click("Export")
  var files = List<List<u8>>()
  for index, format in export_formats {
    tab.type("Format", format)
    tab.click("Download")
    files.push(tab.downloads()[index].body)
  }

  files
}

pub fn open_backups(tab: BrowserTab) {
  tab.click("Menu")
  tab.click("Back up or restore")
}

pub fn choose_backup(tab: BrowserTab, contents: [u8]) {
  open_backups(tab)
  tab.add_file("backup.json", "application/json", contents)
  tab.type(css("input[type=file]"), "backup.json")
}

// Restores it in a second browser, and leaves that on the Chapters screen.
pub fn open_restored(contents: [u8]) -> BrowserTab {
  tab = open_tab("/", browser: "laptop")
  choose_backup(tab, contents)
  tab.click("Replace")
  tab.click("Chapters")
  tab
}
