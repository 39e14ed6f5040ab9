import test_tabs { BrowserTab, css, open_tab, role }
import ../backup { Backup }
import ../fixtures/older_backups {
  body_into_note, expect_extra_breaks_work, extra_breaks, short_passages, unfound_notes,
}
import ../steps { choose_backup, doubts, open_restored, pages, quotations }
import ../texts { rents_quoted }

with test_tabs

test "an older reading's details can be changed without renumbering it" {
  tab = open_tab("/")
  choose_backup(tab, extra_breaks.bytes)
  tab.click("Replace")
  tab.click("Reading details")
  expect tab.is_visible("p. 42, printed in “42”")
  tab.type("Title", "Rents")
  tab.click("Save")
  for name in ["Reed (n.d.)", "Sedge (n.d.)"] {
    tab.type(css("select"), name)
    tab.click("Reading details")
    tab.type("Title", "Wages")
    tab.click("Save")
  }

  expect_extra_breaks_work(tab)
}

test "an older reading that's renumbered is still cut as it was" {
  tab = open_restored(short_passages.bytes)
  tab.click("Clip")
  tab.type("Reading", (try Backup.read(short_passages)).notebook.readings[2].id)
  tab.click("Reading details")
  tab.type("First page", "141")
  tab.click("Save")
  expect pages(tab) == ["p. 141", "p. 142", "p. 143"]
  expect quotations(tab) == ["“wages fell.” (Reed, n.d., p. 143)"]
}

fn find_footnotes(tab: BrowserTab) {
  tab.click("Reading details")
  tab.click("Find footnotes")
}

test "a saved reading's quotations stay as they are until she finds its footnotes" {
  set_time_limit(120s)
  tab = open_restored(unfound_notes.bytes)
  monck = "“Monck drained the fen.” (Reed, n.d., p. 42)"
  as_saved: List<Text> = [
    "“Rents rose.12 They lost their inde-12 See Darby. He gives no figures for the south. 13 Ibid. pendence at last.” (Reed, n.d., pp. 41–42)",
    monck,
  ]
  expect quotations(tab) == as_saved and doubts(tab) == ["Approve “inde-12”"]
  tab.click("Clip")
  for reading in (try Backup.read(unfound_notes)).notebook.readings {
    tab.type("Reading", reading.id)
    find_footnotes(tab)
    expect tab.is_visible("It has footnotes on 1 page.")
    tab.click("Save")
  }

  tab.click("Chapters")
  expect quotations(tab) == [rents_quoted, monck]
  expect doubts(tab) == [
    "Removes “no”",
    "Approve the notes on p. 41",
    "Drops the call 12 after “rose.”",
    "Approve “independence”",
    "Removes “not”",
  ]
  for _ in 0..2 { tab.click("Undo") }
  expect quotations(tab) == as_saved and doubts(tab) == ["Approve “inde-12”"]
}

test "finding footnotes is refused while a quotation runs from the body into one" {
  set_time_limit(120s)
  tab = open_restored(body_into_note.bytes)
  tab.click("Clip")
  saved = tab.stored(:unsent, "notebook")
  find_footnotes(tab)
  expect tab.has_text(role(:alert), "the quotation “They lost their inde-12 See Darby.” would have")
  tab.click("Cancel")
  expect saved is not none and tab.stored(:unsent, "notebook") == saved
  expect tab.is_disabled("Undo") and tab.count(css(".footnote")) == 0
  tab.click(css(".entry"))
  tab.click("Delete quotation")
  find_footnotes(tab)
  tab.click("Save")
  expect tab.count(css(".footnote")) == 3
}

test "finding footnotes and then canceling changes nothing" {
  tab = open_restored(unfound_notes.bytes)
  tab.click("Clip")
  saved = tab.stored(:unsent, "notebook")
  find_footnotes(tab)
  expect tab.is_visible("It has footnotes on 1 page.")
  tab.click("Cancel")
  expect saved is not none and tab.stored(:unsent, "notebook") == saved
  expect tab.is_disabled("Undo") and tab.count(css(".footnote")) == 0
  tab.click("Reading details")
  expect tab.is_visible("Find footnotes")
}

test "no control in a reading's details changes anything before Save, however she leaves" {
  set_time_limit(180s)
  tab = open_restored(extra_breaks.bytes)
  tab.click("Clip")
  saved = tab.stored(:unsent, "notebook")
  tab.click("Reading details")
  for field in ["Author", "Title", "Year", "First page"] { tab.type(field, "7") }
  controls = tab.texts(css("dialog form > :not(footer) :is(button, label:has([type=radio]))"))
  expect controls.size >= 3

  // An answer changes the questions after it, so she starts from the last.
  for control in controls.reversed() { tab.click(control) }
  if each(true, false) { tab.click("Cancel") } else { tab.press("escape") }
  expect tab.count(css("dialog")) == 0 and tab.is_disabled("Undo")
  expect saved is not none and tab.stored(:unsent, "notebook") == saved
}
