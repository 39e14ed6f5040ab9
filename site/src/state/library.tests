// What becomes of her work when the browser's storage is full, or has lost some of it.
import test_tabs { css, open_tab, role, wait }
import ../fixtures/older_backups { extra_breaks }
import ../steps {
  choose_backup, clip, open_backups, open_sample, open_thesis, paste_reading, quotations,
}

with test_tabs

test "a text that couldn't be saved at first is saved along with its quotations" {
  tab = open_tab("/")
  tab.set_storage_full(true)
  paste_reading(tab, "Sedge", "[p. 1]\nTurf burns.")
  wait(2s)
  tab.set_storage_full(false)
  clip(tab, "Turf", "burns.")
  tab.reload()
  expect quotations(tab) == ["“Turf burns.” (Sedge, n.d., p. 1)"]
}

type Move = add | remove | restore

test "whatever she does while the storage is full, every saved reading has its text" {
  set_time_limit(180s)
  tab = open_sample()
  tab.set_storage_full(true)
  match each(Move.all) {
    :add => paste_reading(tab, "Sedge", "[p. 1]\nTurf burns.")
    :remove => for button in ["Reading details", "Remove reading", "Remove"] { tab.click(button) }
    :restore => {
      choose_backup(tab, extra_breaks.bytes)
      tab.click("Replace")
    }
  }

  wait(2s)
  tab.set_storage_full(false)
  goes_on = each(true, false)
  if goes_on {
    tab.click("Menu")
    tab.click("Edit the listed negations")
    tab.type("Add a word", "unless")
    tab.press("enter")
  }

  tab.reload()
  open_backups(tab)
  tab.click("Save a backup")
  backup = try Backup.read(tab.downloads()[0].text())
  expect backup.notebook.readings.all(reading => backup.texts.has(reading.id))
  expect backup.notebook.negations.has("unless") == goes_on
}

test "one missing text is reported, and doesn't spoil a backup of the rest" {
  tab = open_thesis()
  tab.store_file("texts/{tab.value("Reading")}", none)
  tab.reload()
  tab.click("Export")
  reports = tab.texts(css(".alert"))
  open_backups(tab)
  tab.click("Save a backup")
  other = open_tab("/", browser: "laptop")
  choose_backup(other, tab.downloads()[0].body)
  other.click("Replace")
  other.click("Chapters")
  expect quotations(other).size == 2
  expect reports.has("1 left out, because a reading’s text is missing from the browser’s storage.")
}

test "saved work that can't be read is reported, and not passed off as a fresh start" {
  tab = open_tab("/")
  tab.store(:unsent, "notebook", "damaged")
  tab.reload()
  expect tab.has_text(role(:alert), "couldn’t be read")
}
