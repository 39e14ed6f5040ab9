import test_tabs { BrowserTab, css }
import ../steps {
  clip, open_range, open_reading, open_sample, open_thesis, pick_style, piece, quotations,
}

with test_tabs

fn open_board() -> BrowserTab {
  tab = open_thesis()
  tab.click("Chapters")
  tab
}

fn references_in(tab: BrowserTab, title: Str) -> List<Text> {
  tab.texts(css(".cards[aria-label='{title}'] .reference"))
}

test "a quotation is dragged to a place in another chapter" {
  tab = open_board()
  expect tab.texts(css(".count")) == ["1", "1", "1"]
  tab.hover(css(".unfiled .cited"))
  tab.pointer_down()
  tab.point_at(css(".cards[aria-label=Before]"), 100.0, 300.0)
  tab.point_at(css(".cards[aria-label=Before]"), 100.0, 14.0)
  tab.pointer_up()
  expect references_in(tab, "Before") == ["(Reed, n.d., pp. 3–4)", "(Marsh, 1998, p. 41)"]
  expect tab.is_visible("New clips start here.")
}

test "the board is narrowed by a search, or to the quotations to check" {
  tab = open_board()
  tab.type("Search quotations", "reed")
  expect quotations(tab) == ["“Eels swim.” (Reed, n.d., pp. 3–4)"]
  expect tab.texts(css(".count")) == ["0 of 1", "0 of 1", "1"]
  tab.type("Search quotations", "")
  tab.click("Only those to check")
  tab.click(css(".entry"))
  expect quotations(tab) == ["“fen people welcomed the drainers.” (Marsh, 1998, p. 41)"]
  expect tab.is_visible(piece("widow"))
}

test "a search finds a shortened last page by its full number too" {
  tab = open_range()
  pick_style(tab, "MLA")
  tab.click("Chapters")
  for (query, count) in [("241–42", 1), ("243", 0), ("242", 1)] {
    tab.type("Search quotations", query)
    expect quotations(tab).size == count
  }
}

test "chapters are renamed, reordered and deleted, and no quotation is lost" {
  tab = open_board()
  tab.type("Rename After", " ")
  tab.press("enter")
  expect tab.value("Rename After") == "After"
  tab.type("Rename After", "Riots")
  tab.press("enter")
  tab.click("More for Riots")
  tab.click("Move earlier")
  expect quotations(tab)[0].starts_with("“fen people")
  tab.click("More for Before")
  tab.click("Delete, but keep its quotations")
  expect references_in(tab, "Not in a chapter") == ["(Marsh, 1998, p. 41)", "(Reed, n.d., pp. 3–4)"]
}

test "opening a quotation scrolls the reading to it" {
  tab = open_sample()
  clip(tab, "sinks", "further")
  tab.click("Chapters")
  tab.click(css(".entry"))
  expect 100.0 < tab.bounding_box(piece("sinks")).y < 780.0
}

test "a short quotation is set left on its card, as a long one is" {
  tab = open_board()
  card = tab.bounding_box(css(".unfiled .entry"))
  expect tab.bounding_box(css(".unfiled .cited")).x - card.x < 16.0
}

test "a card's quotation, note and doubts are all set left, in each list and at any width" {
  set_time_limit(120s)
  tab = open_reading("[p. 3] / Eels never swim.")
  clip(tab, "swim.", "swim.")
  tab.type("Note to yourself", "Odd")
  tab.click("All quotations")
  for screen in ["Clip", "Chapters"] {
    tab.click(screen)
    for width in [1280, 390] {
      tab.resize(width, 800)
      left = tab.bounding_box(css(".entry")).x
      for part in [".cited", "small", ".badge"] {
        expect tab.bounding_box(css(".entry {part}")).x - left < 16.0
      }
    }
  }
}
