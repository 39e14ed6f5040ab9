import json
import test_tabs { BrowserTab, css, open_tab, role, wait }
import ../steps {
  clip, doubts, draft_reading, open_reading, open_sample, open_thesis, pages, paste_reading,
  pick_style, quotations,
}
import ../texts { rents, rents_quoted }

with test_tabs

fn open_backups(tab: BrowserTab) {
  tab.click("Menu")
  tab.click("Back up or restore")
}

fn choose_backup(tab: BrowserTab, contents: [u8]) {
  open_backups(tab)
  tab.add_file("backup.json", "application/json", contents)
  tab.type(css("input[type=file]"), "backup.json")
}

test "a backup replaces the work in another browser" {
  tab = open_thesis()
  open_backups(tab)
  tab.click("Save a backup")
  other = open_tab("/", browser: "laptop")
  other.click("Try a sample reading")
  choose_backup(other, tab.downloads()[0].body)
  expect other.is_visible("The backup has 2 readings and 3 quotations. This can’t be undone.")
  other.click("Replace")
  other.reload()
  expect other.count(css("option")) == 2
  other.click("Chapters")
  expect quotations(other) == [
    "“widow with … geese” (Marsh, 1998, p. 41)",
    "“fen people welcomed the drainers.” (Marsh, 1998, p. 41)",
    "“Eels swim.” (Reed, n.d., pp. 3–4)",
  ]
}

test "some other file is refused" {
  tab = open_sample()
  choose_backup(tab, `{}`.bytes)
  expect tab.is_visible("That file isn’t a backup from this page.")
}

test "a backup that lacks a reading's text says so before it replaces anything" {
  tab = open_sample()
  choose_backup(tab, (old_backup.cut_text(`"texts"`).0 + `"texts":{}}`).bytes)
  expect tab.is_visible(
    "The backup has 3 readings and 3 quotations, but lacks the text of 3 readings. This can’t be undone."
  )
}

test "a backup that lacks a text doesn't erase this browser's copy" {
  tab = open_tab("/")
  for contents in ["{old_backup}", old_backup.cut_text(`"texts"`).0 + `"texts":{}}`] {
    choose_backup(tab, contents.bytes)
    tab.click("Replace")
  }

  expect_old_work(tab)
}

test "a text that couldn't be saved at first is saved along with its quotations" {
  tab = open_tab("/")
  tab.set_storage_full(true)
  paste_reading(tab, "Sedge", "[p. 1]\nTurf burns.")
  wait(2s)
  tab.set_storage_full(false)
  clip(tab, "Turf", "burns.")
  tab.reload()
  expect quotations(tab) == ["“Turf burns.” (Sedge, n.d., p. 1)"]
}

type Move = add | remove | restore

test "whatever she does while the storage is full, every saved reading has its text" {
  set_time_limit(180s)
  tab = open_sample()
  tab.set_storage_full(true)
  match each(Move.all) {
    :add => paste_reading(tab, "Sedge", "[p. 1]\nTurf burns.")
    :remove => for button in ["Reading details", "Remove reading", "Remove"] { tab.click(button) }
    :restore => {
      choose_backup(tab, old_backup.bytes)
      tab.click("Replace")
    }
  }

  wait(2s)
  tab.set_storage_full(false)
  goes_on = each(true, false)
  if goes_on {
    tab.click("Menu")
    tab.click("Edit the listed negations")
    tab.type("Add a word", "unless")
    tab.press("enter")
  }

  tab.reload()
  open_backups(tab)
  tab.click("Save a backup")
  backup = try Backup.read(tab.downloads()[0].text())
  expect backup.notebook.readings.all(reading => backup.texts.has(reading.id))
  expect backup.notebook.negations.has("unless") == goes_on
}

test "one missing text is reported, and doesn't spoil a backup of the rest" {
  tab = open_thesis()
  tab.store_file("texts/{tab.value("Reading")}", none)
  tab.reload()
  tab.click("Export")
  reports = tab.texts(css(".alert"))
  open_backups(tab)
  tab.click("Save a backup")
  other = open_tab("/", browser: "laptop")
  choose_backup(other, tab.downloads()[0].body)
  other.click("Replace")
  other.click("Chapters")
  expect quotations(other).size == 2
  expect reports.has("1 left out, because a reading’s text is missing from the browser’s storage.")
}

test "saved work that can't be read is reported, and not passed off as a fresh start" {
  tab = open_tab("/")
  tab.store(:unsent, "notebook", "damaged")
  tab.reload()
  expect tab.has_text(role(:alert), "couldn’t be read")
}

// The first version of the page wrote this, so don't make it again. Its readings have a footnote's
// rule, breaks between the marks of consecutive pages, and a number that was counted over.
const old_backup: Str = embed "old_backup.json"

fn expect_old_work(tab: BrowserTab) {
  tab.reload()
  tab.click("Chapters")
  expect quotations(tab) == [
    "“Wages fell. … flew.” (Reed, n.d., pp. 42–43)",
    "“Eels do … swim … up-stream in [early] May.” (Sedge, n.d., pp. 9–8)",
    "“Rents rose. 42 Wages fell.” (Withy, n.d., pp. 57–58)",
  ]

  // The mend is still approved, the cut of "not" still accepted, and "FEN LIFE" skipped by hand.
  expect tab.texts(css(".badge")) == ["Skips “43 THE FENS”", "Pages out of order"]
}

test "old work keeps its quotations, whether it's saved or in a backup, and when it's saved again" {
  tab = open_tab("/")
  if each(true, false) {
    choose_backup(tab, old_backup.bytes)
    tab.click("Replace")
  } else {
    saved = json.parse(old_backup)
    tab.store(:unsent, "notebook", saved.at("notebook").json())
    for id, text in saved.at("texts").decode<Map<Text, Text>>() {
      tab.store_file("texts/{id}", json.encode(text).bytes)
    }
  }

  expect_old_work(tab)
  tab.click("Clip")
  paste_reading(tab, "Marsh", "[p. 1]\nTurf.")
  expect_old_work(tab)
}

test "an old reading's details can be changed without renumbering it" {
  tab = open_tab("/")
  choose_backup(tab, old_backup.bytes)
  tab.click("Replace")
  tab.click("Reading details")
  expect tab.is_visible("p. 42, printed in “42”")
  tab.type("Title", "Rents")
  tab.click("Save")
  for name in ["Reed (n.d.)", "Sedge (n.d.)"] {
    tab.type(css("select"), name)
    tab.click("Reading details")
    tab.type("Title", "Wages")
    tab.click("Save")
  }

  expect_old_work(tab)
}

test "a warning that was accepted in old work opens when a mend changes its wording" {
  tab = open_tab("/")
  choose_backup(tab, old_backup.bytes)
  tab.click("Replace")
  tab.type(css("select"), "Sedge (n.d.)")
  tab.click(css(".entry"))
  tab.click("Skip the line “Turf burns.”")
  expect tab.is_checked("Yes, it’s a fair cut")
  tab.click("Undo")
  tab.click("upstream")
  expect not tab.is_checked("Yes, it’s a fair cut")
}

// The page wrote these just before its review and just after, so don't make them again.
const unreviewed_backup: Str = embed "unreviewed_backup.json"
const reviewed_backup: Str = embed "reviewed_backup.json"

fn open_restored(contents: [u8]) -> BrowserTab {
  tab = open_tab("/", browser: "laptop")
  choose_backup(tab, contents)
  tab.click("Replace")
  tab.click("Chapters")
  tab
}

test "work from before the review keeps its wording and its pages" {
  tab = open_restored(unreviewed_backup.bytes)
  expect quotations(tab) == [
    "“In that year from the gaol.” (Reed, n.d., pp. 41–42)",
    "“The tenants were glad to leave.” (Reed, n.d., pp. v–1)",
  ]
  expect doubts(tab) == ["Skips “42 men were freed”", "Pages may be missing"]
}

test "a doubt about its pages shows beside the open quotation, and only that one" {
  (contents, opening, flags) = each(
    (old_backup, "Eels do", "Pages out of order."),
    (unreviewed_backup, "The tenants", "Pages may be missing."),
    (unreviewed_backup, "In that year", ""),
  )
  tab = open_restored(contents.bytes)
  index = try quotations(tab).find_where(cited => cited.contains(opening))
  tab.click(css(".cited", text: quotations(tab)[index]))
  expect tab.texts(css(".editor .alert strong")).join("") == flags
}

test "work from after the review keeps even its headers, its inline marks and its doubled breaks" {
  tab = open_restored(reviewed_backup.bytes)
  expect quotations(tab) == [
    "“41 J. Smith et al. The tenants were [p. 7] glad of their inde- --- 42 J. Smith et al. pendence.” (Reed, n.d., pp. 41–42; brackets in original)",
    "“I loved you once. Thou should have doubted him.” (Reed, n.d., pp. 41–42)",
  ]
  expect doubts(tab) == ["Skips “HAMLET”"]
}

test "a header's approval covers each quotation, is undone, and outlasts a reload and a backup" {
  set_time_limit(180s)
  (first, second, title) = each(("41", "42", "J. Smith et al."), ("xii", "xiii", "PREFACE"))
  tab = draft_reading(
    "[p. {first}] / {first} {title} / The tenants were / [p. {second}] / {second} {title} / glad to leave."
  )
  tab.click("Add reading")
  clip(tab, "The", "leave.")
  expect quotations(tab) == ["“The tenants were glad to leave.” (Reed, n.d., pp. {first}–{second})"]
  approval = "Approve skipping “{second} {title}” on p. {second}"
  clip(tab, "were", "glad")
  tab.click(approval)
  tab.click("All quotations")
  expect doubts(tab) == []
  tab.click("Undo")
  expect doubts(tab) == ["Skips “{second} {title}”", "Skips “{second} {title}”"]
  tab.click(css(".entries li:first-child .entry"))
  tab.click(approval)
  tab.reload()
  expect quotations(tab).size == 2 and doubts(tab) == []
  open_backups(tab)
  tab.click("Save a backup")
  other = open_restored(tab.downloads()[0].body)
  expect quotations(other).size == 2 and doubts(other) == []
}

test "approvals of notes and calls outlast a reload, a backup and a renumbering" {
  set_time_limit(120s)
  tab = open_reading(rents)
  clip(tab, "Rents", "last.")
  tab.click("Approve the notes on p. 41")
  tab.click("Drop the 12 of “rose.12”")
  tab.click(css(".proposed"))
  tab.reload()
  expect quotations(tab) == [rents_quoted] and doubts(tab) == []
  open_backups(tab)
  tab.click("Save a backup")
  other = open_restored(tab.downloads()[0].body)
  expect quotations(other) == [rents_quoted] and doubts(other) == []
  other.click("Clip")
  other.click("Reading details")
  other.type("First page", "141")
  other.click("Save")
  expect quotations(other) == [rents_quoted.replace("41–42", "141–142")]
  expect doubts(other) == []
}

// The page wrote these just before it found footnotes, so don't make them again.
const footnotes_backup: Str = embed "footnotes_backup.json"
const mixed_backup: Str = embed "mixed_backup.json"

fn find_footnotes(tab: BrowserTab) {
  tab.click("Reading details")
  tab.click("Find footnotes")
}

test "a saved reading's quotations stay as they are until she finds its footnotes" {
  set_time_limit(120s)
  tab = open_restored(footnotes_backup.bytes)
  monck = "“Monck drained the fen.” (Reed, n.d., p. 42)"
  as_saved: List<Text> = [
    "“Rents rose.12 They lost their inde-12 See Darby. He gives no figures for the south. 13 Ibid. pendence at last.” (Reed, n.d., pp. 41–42)",
    monck,
  ]
  expect quotations(tab) == as_saved and doubts(tab) == ["Approve “inde-12”"]
  tab.click("Clip")
  for reading in (try Backup.read(footnotes_backup)).notebook.readings {
    tab.type("Reading", reading.id)
    find_footnotes(tab)
    expect tab.is_visible("It has footnotes on 1 page.")
    tab.click("Save")
  }

  tab.click("Chapters")
  expect quotations(tab) == [rents_quoted, monck]
  expect doubts(tab) == [
    "Removes “no”",
    "Approve the notes on p. 41",
    "Drops the call 12 after “rose.”",
    "Approve “independence”",
    "Removes “not”",
  ]
  for _ in 0..2 { tab.click("Undo") }
  expect quotations(tab) == as_saved and doubts(tab) == ["Approve “inde-12”"]
}

test "finding footnotes is refused while a quotation runs from the body into one" {
  set_time_limit(120s)
  tab = open_restored(mixed_backup.bytes)
  tab.click("Clip")
  saved = tab.stored(:unsent, "notebook")
  find_footnotes(tab)
  expect tab.has_text(role(:alert), "the quotation “They lost their inde-12 See Darby.” would have")
  tab.click("Cancel")
  expect saved is not none and tab.stored(:unsent, "notebook") == saved
  expect tab.is_disabled("Undo") and tab.count(css(".footnote")) == 0
  tab.click(css(".entry"))
  tab.click("Delete quotation")
  find_footnotes(tab)
  tab.click("Save")
  expect tab.count(css(".footnote")) == 3
}

// The page wrote this just before it shortened ranges, so don't make it again.
const full_range_backup: Str = embed "full_range_backup.json"

test "a saved quotation gets the short range, and its warning stays accepted in every style" {
  set_time_limit(120s)
  tab = open_restored(full_range_backup.bytes)
  wording = "“Rents did … rise and wages fell.”"
  expect quotations(tab) == ["{wording} (Reed 241–42)"] and doubts(tab) == []
  for (style, reference) in [
    ("Chicago author–date", "(Reed n.d., 241–42)"),
    ("APA", "(Reed, n.d., pp. 241–242)"),
    ("Harvard", "(Reed n.d., pp. 241–242)"),
  ] {
    pick_style(tab, style)
    tab.click("Chapters")
    expect quotations(tab) == ["{wording} {reference}"] and doubts(tab) == []
  }
}

// The page wrote this while it still lost these negations and this page, so don't make it again.
// Its last reading is "[Page break]-[p. 41]-Rents rose.", which blanked every screen.
const unwarned_backup: Str = embed "unwarned_backup.json"

test "saved quotations keep their words and pages, and get the warnings that they lacked" {
  set_time_limit(120s)
  tab = open_restored(unwarned_backup.bytes)
  for is_removed in [false, true] {
    if is_removed {
      for button in ["Clip", "Reading details", "Remove reading", "Remove"] { tab.click(button) }
      tab.reload()
      expect tab.count(css("option")) == 4
      tab.click("Chapters")
    }

    expect quotations(tab) == [
      "“Monck … drained the fen.” (Reed, n.d., p. 42)",
      "“Monck drained the fen.” (Reed, n.d., p. 41)",
      "“wages fell.” (Reed, n.d., p. 43)",
      "“Englishman would serve the king.” (Reed, n.d., p. 41)",
    ]
    expect doubts(tab) == ["Removes “not”", "Removes “not”", "Removes “No”"]
  }

  tab.click(css(".cited", text: quotations(tab)[3]))
  tab.click("Yes, it’s a fair cut")
  tab.reload()
  tab.click("Chapters")
  expect doubts(tab) == ["Removes “not”", "Removes “not”"]
}

test "finding footnotes and then canceling changes nothing" {
  tab = open_restored(footnotes_backup.bytes)
  tab.click("Clip")
  saved = tab.stored(:unsent, "notebook")
  find_footnotes(tab)
  expect tab.is_visible("It has footnotes on 1 page.")
  tab.click("Cancel")
  expect saved is not none and tab.stored(:unsent, "notebook") == saved
  expect tab.is_disabled("Undo") and tab.count(css(".footnote")) == 0
  tab.click("Reading details")
  expect tab.is_visible("Find footnotes")
}

test "no control in a reading's details changes anything before Save, however she leaves" {
  set_time_limit(180s)
  tab = open_restored(old_backup.bytes)
  tab.click("Clip")
  saved = tab.stored(:unsent, "notebook")
  tab.click("Reading details")
  for field in ["Author", "Title", "Year", "First page"] { tab.type(field, "7") }
  controls = tab.texts(css("dialog form > :not(footer) :is(button, label:has([type=radio]))"))
  expect controls.size >= 3

  // An answer changes the questions after it, so she starts from the last.
  for control in controls.reversed() { tab.click(control) }
  if each(true, false) { tab.click("Cancel") } else { tab.press("escape") }
  expect tab.count(css("dialog")) == 0 and tab.is_disabled("Undo")
  expect saved is not none and tab.stored(:unsent, "notebook") == saved
}

test "an older reading that's renumbered is still cut as it was" {
  tab = open_restored(unwarned_backup.bytes)
  tab.click("Clip")
  tab.type("Reading", (try Backup.read(unwarned_backup)).notebook.readings[2].id)
  tab.click("Reading details")
  tab.type("First page", "141")
  tab.click("Save")
  expect pages(tab) == ["p. 141", "p. 142", "p. 143"]
  expect quotations(tab) == ["“wages fell.” (Reed, n.d., p. 143)"]
}
