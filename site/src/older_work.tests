// Work that earlier versions of the page saved reads as it did.
import json
import test_tabs { css, open_tab }
import ./fixtures/older_backups {
  expect_extra_breaks_work, extra_breaks, kept_headers, mla_range, short_passages, skipped_prose,
}
import ./steps { choose_backup, doubts, open_restored, paste_reading, pick_style, quotations }

with test_tabs

test "readings keep their extra breaks, whether saved or in a backup, and when saved again" {
  tab = open_tab("/")
  if each(true, false) {
    choose_backup(tab, extra_breaks.bytes)
    tab.click("Replace")
  } else {
    saved = json.parse(extra_breaks)
    tab.store(:unsent, "notebook", saved.at("notebook").json())
    for id, text in saved.at("texts").decode<Map<Text, Text>>() {
      tab.store_file("texts/{id}", json.encode(text).bytes)
    }
  }

  expect_extra_breaks_work(tab)
  tab.click("Clip")
  paste_reading(tab, "Marsh", "[p. 1]\nTurf.")
  expect_extra_breaks_work(tab)
}

test "a warning that was accepted with no wording recorded opens when a mend changes that" {
  tab = open_tab("/")
  choose_backup(tab, extra_breaks.bytes)
  tab.click("Replace")
  tab.type(css("select"), "Sedge (n.d.)")
  tab.click(css(".entry"))
  tab.click("Skip the line “Turf burns.”")
  expect tab.is_checked("Yes, it’s a fair cut")
  tab.click("Undo")
  tab.click("upstream")
  expect not tab.is_checked("Yes, it’s a fair cut")
}

test "a skipped line of prose stays skipped and a preface still runs on, and both are marked" {
  tab = open_restored(skipped_prose.bytes)
  expect quotations(tab) == [
    "“In that year from the gaol.” (Reed, n.d., pp. 41–42)",
    "“The tenants were glad to leave.” (Reed, n.d., pp. v–1)",
  ]
  expect doubts(tab) == ["Skips “42 men were freed”", "Pages may be missing"]
}

test "a doubt about its pages shows beside the open quotation, and only that one" {
  (contents, opening, flags) = each(
    (extra_breaks, "Eels do", "Pages out of order."),
    (skipped_prose, "The tenants", "Pages may be missing."),
    (skipped_prose, "In that year", ""),
  )
  tab = open_restored(contents.bytes)
  index = try quotations(tab).find_where(cited => cited.contains(opening))
  tab.click(css(".cited", text: quotations(tab)[index]))
  expect tab.texts(css(".editor .alert strong")).join("") == flags
}

test "headers, inline marks and doubled breaks that were saved as text stay in their quotation" {
  tab = open_restored(kept_headers.bytes)
  expect quotations(tab) == [
    "“41 J. Smith et al. The tenants were [p. 7] glad of their inde- --- 42 J. Smith et al. pendence.” (Reed, n.d., pp. 41–42; brackets in original)",
    "“I loved you once. Thou should have doubted him.” (Reed, n.d., pp. 41–42)",
  ]
  expect doubts(tab) == ["Skips “HAMLET”"]
}

test "a saved quotation gets the short range, and its warning stays accepted in every style" {
  set_time_limit(120s)
  tab = open_restored(mla_range.bytes)
  wording = "“Rents did … rise and wages fell.”"
  expect quotations(tab) == ["{wording} (Reed 241–42)"] and doubts(tab) == []
  for (style, reference) in [
    ("Chicago author–date", "(Reed n.d., 241–42)"),
    ("APA", "(Reed, n.d., pp. 241–242)"),
    ("Harvard", "(Reed n.d., pp. 241–242)"),
  ] {
    pick_style(tab, style)
    tab.click("Chapters")
    expect quotations(tab) == ["{wording} {reference}"] and doubts(tab) == []
  }
}

test "passages that were saved short keep their words and pages, and get their warnings" {
  set_time_limit(120s)
  tab = open_restored(short_passages.bytes)
  for is_removed in [false, true] {
    if is_removed {
      for button in ["Clip", "Reading details", "Remove reading", "Remove"] { tab.click(button) }
      tab.reload()
      expect tab.count(css("option")) == 4
      tab.click("Chapters")
    }

    expect quotations(tab) == [
      "“Monck … drained the fen.” (Reed, n.d., p. 42)",
      "“Monck drained the fen.” (Reed, n.d., p. 41)",
      "“wages fell.” (Reed, n.d., p. 43)",
      "“Englishman would serve the king.” (Reed, n.d., p. 41)",
    ]
    expect doubts(tab) == ["Removes “not”", "Removes “not”", "Removes “No”"]
  }

  tab.click(css(".cited", text: quotations(tab)[3]))
  tab.click("Yes, it’s a fair cut")
  tab.reload()
  tab.click("Chapters")
  expect doubts(tab) == ["Removes “not”", "Removes “not”"]
}
