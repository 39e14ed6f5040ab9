import test_tabs
import ../steps { clip, doubts, open_reading, quotations }

with test_tabs

test "a call is dropped for her to check, and she can drop another or keep the digits" {
  tab = open_reading(
    "[p. 41] / Rents rose 3.5 per cent.⁵ Wages fell.6 / ---------- / ⁵ Darby, p. 4. / [p. 42] / They left."
  )
  clip(tab, "Rents", "left.")
  expect quotations(tab)
    == ["“Rents rose 3.5 per cent. Wages fell.6 They left.” (Reed, n.d., pp. 41–42)"]
  tab.click("Drop the 6 of “fell.6”")
  expect quotations(tab)
    == ["“Rents rose 3.5 per cent. Wages fell. They left.” (Reed, n.d., pp. 41–42)"]
  tab.click("Copy")
  expect tab.is_visible(
    "Copied, but still to check: Approve the notes on p. 41; Drops the call 5 after “cent.”"
  )
  tab.click("Keep the ⁵ of “cent.⁵”")
  tab.click("All quotations")
  expect quotations(tab)
    == ["“Rents rose 3.5 per cent.⁵ Wages fell. They left.” (Reed, n.d., pp. 41–42)"]
  expect doubts(tab) == ["Approve the notes on p. 41"]
}
