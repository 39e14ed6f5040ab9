import test_tabs { css, open_tab }
import ../fixtures/older_backups { expect_extra_breaks_work, extra_breaks }
import ../steps {
  choose_backup, clip, doubts, draft_reading, open_backups, open_reading, open_restored,
  open_sample, open_thesis, quotations,
}
import ../texts { rents, rents_quoted }

with test_tabs

test "a backup replaces the work in another browser" {
  tab = open_thesis()
  open_backups(tab)
  tab.click("Save a backup")
  other = open_tab("/", browser: "laptop")
  other.click("Try a sample reading")
  choose_backup(other, tab.downloads()[0].body)
  expect other.is_visible("The backup has 2 readings and 3 quotations. This can’t be undone.")
  other.click("Replace")
  other.reload()
  expect other.count(css("option")) == 2
  other.click("Chapters")
  expect quotations(other) == [
    "“widow with … geese” (Marsh, 1998, p. 41)",
    "“fen people welcomed the drainers.” (Marsh, 1998, p. 41)",
    "“Eels swim.” (Reed, n.d., pp. 3–4)",
  ]
}

test "some other file is refused" {
  tab = open_sample()
  choose_backup(tab, `{}`.bytes)
  expect tab.is_visible("That file isn’t a backup from this page.")
}

test "a backup that lacks a reading's text says so before it replaces anything" {
  tab = open_sample()
  choose_backup(tab, (extra_breaks.cut_text(`"texts"`).0 + `"texts":{}}`).bytes)
  expect tab.is_visible(
    "The backup has 3 readings and 3 quotations, but lacks the text of 3 readings. This can’t be undone."
  )
}

test "a backup that lacks a text doesn't erase this browser's copy" {
  tab = open_tab("/")
  for contents in ["{extra_breaks}", extra_breaks.cut_text(`"texts"`).0 + `"texts":{}}`] {
    choose_backup(tab, contents.bytes)
    tab.click("Replace")
  }

  expect_extra_breaks_work(tab)
}

test "a header's approval covers each quotation, is undone, and outlasts a reload and a backup" {
  set_time_limit(180s)
  (first, second, title) = each(("41", "42", "J. Smith et al."), ("xii", "xiii", "PREFACE"))
  tab = draft_reading(
    "[p. {first}] / {first} {title} / The tenants were / [p. {second}] / {second} {title} / glad to leave."
  )
  tab.click("Add reading")
  clip(tab, "The", "leave.")
  expect quotations(tab) == ["“The tenants were glad to leave.” (Reed, n.d., pp. {first}–{second})"]
  approval = "Approve skipping “{second} {title}” on p. {second}"
  clip(tab, "were", "glad")
  tab.click(approval)
  tab.click("All quotations")
  expect doubts(tab) == []
  tab.click("Undo")
  expect doubts(tab) == ["Skips “{second} {title}”", "Skips “{second} {title}”"]
  tab.click(css(".entries li:first-child .entry"))
  tab.click(approval)
  tab.reload()
  expect quotations(tab).size == 2 and doubts(tab) == []
  open_backups(tab)
  tab.click("Save a backup")
  other = open_restored(tab.downloads()[0].body)
  expect quotations(other).size == 2 and doubts(other) == []
}

test "approvals of notes and calls outlast a reload, a backup and a renumbering" {
  set_time_limit(120s)
  tab = open_reading(rents)
  clip(tab, "Rents", "last.")
  tab.click("Approve the notes on p. 41")
  tab.click("Drop the 12 of “rose.12”")
  tab.click(css(".proposed"))
  tab.reload()
  expect quotations(tab) == [rents_quoted] and doubts(tab) == []
  open_backups(tab)
  tab.click("Save a backup")
  other = open_restored(tab.downloads()[0].body)
  expect quotations(other) == [rents_quoted] and doubts(other) == []
  other.click("Clip")
  other.click("Reading details")
  other.type("First page", "141")
  other.click("Save")
  expect quotations(other) == [rents_quoted.replace("41–42", "141–142")]
  expect doubts(other) == []
}
