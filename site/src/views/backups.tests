import test_tabs { BrowserTab, css, open_tab, role }
import ../steps { open_sample, open_thesis, quotations }

with test_tabs

fn open_backups(tab: BrowserTab) {
  tab.click("Menu")
  tab.click("Back up or restore")
}

fn choose_backup(tab: BrowserTab, contents: [u8]) {
  open_backups(tab)
  tab.add_file("backup.json", "application/json", contents)
  tab.type(css("input[type=file]"), "backup.json")
}

test "a backup replaces the work in another browser" {
  tab = open_thesis()
  open_backups(tab)
  tab.click("Save a backup")
  other = open_tab("/", browser: "laptop")
  other.click("Try a sample reading")
  choose_backup(other, tab.downloads()[0].body)
  expect other.is_visible("The backup has 2 readings and 3 quotations. This can’t be undone.")
  other.click("Replace")
  other.reload()
  expect other.count(css("option")) == 2
  other.click("Chapters")
  expect quotations(other) == [
    "“widow with … geese” (Marsh, 1998, p. 41)",
    "“fen people welcomed the drainers.” (Marsh, 1998, p. 41)",
    "“Eels swim.” (Reed, n.d., pp. 3–4)",
  ]
}

test "some other file is refused" {
  tab = open_sample()
  choose_backup(tab, `{}`.bytes)
  expect tab.is_visible("That file isn’t a backup from this page.")
}

test "saved work that can't be read is reported, and not passed off as a fresh start" {
  tab = open_tab("/")
  tab.store(:unsent, "notebook", "damaged")
  tab.reload()
  expect tab.has_text(role(:alert), "couldn’t be read")
}
