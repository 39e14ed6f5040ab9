import test_tabs { css }
import ../steps { clip, doubts, download_each_format, open_reading, quotations }

with test_tabs

test "a call is dropped for her to check, and she can drop another or keep the digits" {
  tab = open_reading(
    "[p. 41] / Rents rose 3.5 per cent.⁵ Wages fell.6 / ---------- / ⁵ Darby, p. 4. / [p. 42] / They left."
  )
  clip(tab, "Rents", "left.")
  expect quotations(tab)
    == ["“Rents rose 3.5 per cent. Wages fell.6 They left.” (Reed, n.d., pp. 41–42)"]
  tab.click("Drop the 6 of “fell.6”")
  expect quotations(tab)
    == ["“Rents rose 3.5 per cent. Wages fell. They left.” (Reed, n.d., pp. 41–42)"]
  tab.click("Copy")
  expect tab.is_visible(
    "Copied, but still to check: Approve the notes on p. 41; Keeps the possible call 5 in “3.5”; Drops the call 5 after “cent.”"
  )
  tab.click("Keep the 5 of “3.5”")
  tab.click("Keep the ⁵ of “cent.⁵”")
  tab.click("All quotations")
  expect quotations(tab)
    == ["“Rents rose 3.5 per cent.⁵ Wages fell. They left.” (Reed, n.d., pp. 41–42)"]
  expect doubts(tab) == ["Approve the notes on p. 41"]
}

const wages = "[p. 42] / Wages fell by 1660.14 The poor left. / 14 Lindley, p. 7."
const wages_quoted = "“Wages fell by 1660.14 The poor left.” (Reed, n.d., p. 42)"
const wages_doubt = "Keeps the possible call 14 in “1660.14”"

test "a call after a year stays in, and is marked on the page and in each export" {
  set_time_limit(120s)
  tab = open_reading(wages)
  clip(tab, "Wages", "left.")
  expect tab.is_visible("To check: does each number call a note?")
  expect tab.count(css("[aria-label='Possible calls'] [aria-pressed=true]")) == 0
  tab.click("All quotations")
  expect quotations(tab) == [wages_quoted] and doubts(tab) == [wages_doubt]
  for file in download_each_format(tab) {
    expect (try file.cut_bytes(wages_quoted).1).contains("To check: {wages_doubt}")
  }
}

test "either answer settles it, until that's undone" {
  set_time_limit(120s)
  (answer, cited) = each(("Drop", wages_quoted.replace(".14", ".")), ("Keep", "{wages_quoted}"))
  tab = open_reading(wages)
  clip(tab, "Wages", "left.")
  tab.click("{answer} the 14 of “1660.14”")
  tab.click("All quotations")
  tab.click("Undo")
  expect doubts(tab) == [wages_doubt]
  tab.click("Redo")
  tab.reload()
  expect quotations(tab) == [cited] and doubts(tab) == []
}

test "on a page that has no notes after all, a call stays unless she has dropped it" {
  set_time_limit(120s)
  tab = open_reading(wages)
  clip(tab, "Wages", "left.")
  tab.click("All quotations")
  tab.click("No notes: reject the footnotes of p. 42")
  expect quotations(tab) == [wages_quoted] and doubts(tab) == []
  tab.click("Undo")
  tab.click(css(".entry"))
  tab.click("Drop the 14 of “1660.14”")
  tab.click("All quotations")
  tab.click("No notes: reject the footnotes of p. 42")
  expect quotations(tab) == ["“Wages fell by 1660. The poor left.” (Reed, n.d., p. 42)"]
  expect doubts(tab) == []
}
