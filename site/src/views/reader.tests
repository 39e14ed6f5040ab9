import test_tabs { css }
import ../steps { clip, open_reading, open_sample, paste_reading, piece, quotations }
import ../texts { rents }

with test_tabs

test "a drag over a page break leaves out the footer and header, and cites both pages" {
  tab = open_sample()
  tab.resize(1280, 1200)
  tab.drag(piece("jealously"), piece("knew"))
  expect quotations(tab)
    == ["“jealously guarded independence, and they knew” (Marsh, 1998, pp. 41–42)"]
  expect tab.texts(css(".quoted")).join(" ") == "jealously guarded inde- pendence, and they knew"
}

test "two clicks select in either order, and a negation left outside is flagged" {
  tab = open_sample()
  clip(tab, "drainers.", "fen")
  expect quotations(tab) == ["“fen people welcomed the drainers.” (Marsh, 1998, p. 41)"]
  tab.reload()
  expect tab.is_visible("Removes “not”")
}

test "the keys select too" {
  tab = open_sample()
  tab.press_in(piece("widow"), "enter")
  for _ in 0..3 { tab.press("right") }
  expect tab.texts(css(".selected")) == ["widow", "with", "six", "geese"]
  tab.press("enter")
  expect quotations(tab) == ["“widow with six geese” (Marsh, 1998, p. 41)"]
}

test "Tab goes straight to a quotation that the keys have clipped" {
  tab = open_sample()
  tab.press_in(piece("widow"), "enter")
  tab.press("enter")
  tab.press("tab")
  expect tab.is_focused("All quotations")
}

test "Escape abandons a drag" {
  tab = open_sample()
  tab.hover(piece("widow"))
  tab.pointer_down()
  tab.point_at(piece("geese"), 5.0, 5.0)
  expect tab.count(css(".selected")) == 4
  tab.press("escape")
  tab.pointer_up()
  expect tab.count(css(".selected")) == 0 and quotations(tab).is_empty()
}

test "a selection that's half made doesn't carry over to another reading" {
  tab = open_sample()
  tab.click(piece("widow"))
  expect tab.is_visible("Now pick the last word.")
  paste_reading(tab, "Reed", "[p. 3]\nEels swim.")
  tab.tap(piece("swim."))
  tab.tap(piece("swim."))
  expect quotations(tab) == ["“swim.” (Reed, n.d., p. 3)"]
}

test "footnotes are set apart from the body, and from the page's number" {
  tab = open_reading(rents)
  expect tab.texts(css(".footnote .piece")).join(" ")
    == "12 See Darby. He gives no figures for the south. 13 Ibid."
  expect tab.texts(css(".furniture")) == ["41"]
}

test "a drag passes over footnotes, and leaves them unmarked" {
  tab = open_reading(rents)
  tab.drag(piece("They"), piece("last."))
  expect quotations(tab) == ["“They lost their independence at last.” (Reed, n.d., pp. 41–42)"]
  expect tab.texts(css(".quoted")).join(" ") == "They lost their inde- pendence at last."
  expect tab.has_text(css(".negation"), "Is its line really in a footnote?")
}

test "a selection that would mix a note with other text is refused, saying why" {
  tab = open_reading(rents)
  clip(tab, "They", "Darby.")
  expect tab.is_visible("That can’t be clipped, since it has only one end in a footnote.")
  clip(tab, "south.", "Ibid.")
  expect tab.is_visible("That can’t be clipped, since it has its ends in two footnotes.")
  expect quotations(tab) == []
  clip(tab, "He", "south.")
  expect quotations(tab)
    == ["“He gives no figures for the south.” (Reed, n.d., p. 41, footnote 12)"]
}
