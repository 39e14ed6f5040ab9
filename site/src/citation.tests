import ./rules/clip { Clip }
import ./rules/word { Word }
import ./texts { laid_out }

const marsh = Reading { id: "m", author: "Marsh", title: "Fens", year: "1998" }
const whole = Clip { from: 0, to: 99 }

fn cited(text: Str, style: Style, clip: Clip = whole, reading: Reading = marsh) -> Text? {
  cite(Extract(clip, laid_out(text).words, []), reading, style)
}

expect cited("a|b", :apa) == "(Marsh, 1998, pp. 1–2)"
expect cited("a|b", :mla) == "(Marsh 1–2)"
expect cited("a|b", :chicago) == "(Marsh 1998, 1–2)"
expect cited("a b", :harvard) == "(Marsh 1998, p. 1)"
expect cited("a", :apa, reading: Reading { ..marsh, year: "" }) == "(Marsh, n.d., p. 1)"
expect cited("", :apa) is none

test "the author's own ellipses and brackets are told from the student's" {
  text = "so . . . thay [sic] all went"
  expect cited(text, :mla) == "(Marsh 1; ellipsis in original; brackets in original)"
  var clip = whole
  clip.set_struck(7, 7, true)
  clip.set_insertion(9, "home")
  expect cited(text, :mla, clip: clip)
    == "(Marsh 1; some ellipses in original; some brackets in original)"
}

fn cited_note(style: Style, number: Int?) -> Text? {
  note = Note { line: 0, number }
  words = laid_out("[p. 41]/a").words.map(word => Word { ..word, role: :note(note) })
  cite(Extract(Clip { ..whole, note }, words, []), marsh, style)
}

test cited_note {
  :apa, 12       => "(Marsh, 1998, p. 41, footnote 12)"
  :mla, 12       => "(Marsh 41n12)"
  :chicago, 12   => "(Marsh 1998, 41n12)"
  :harvard, 12   => "(Marsh 1998, p. 41, n. 12)"
  :apa, none     => "(Marsh, 1998, p. 41, footnote)"
  :mla, none     => "(Marsh 41n)"
  :chicago, none => "(Marsh 1998, 41n)"
  :harvard, none => "(Marsh 1998, p. 41, n.)"
}

const reed = Reading { id: "r", author: "Reed", title: "" }

fn cited_range(first: Str, last: Str, style: Style) -> Text? {
  cited("[p. {first}]/Rents rose and/[p. {last}]/wages fell.", style, reading: reed)
}

test "MLA and Chicago shorten a range, and APA and Harvard don't" {
  (first, last, mla, chicago) = each(
    ("241", "242", "241–42", "241–42"),
    ("103", "104", "103–04", "103–4"),
    ("100", "101", "100–01", "100–101"),
    ("300", "301", "300–01", "300–301"),
    ("109", "110", "109–10", "109–10"),
    ("1241", "1242", "1241–42", "1241–42"),
    ("241", "258", "241–58", "241–58"),
    ("41", "42", "41–42", "41–42"),
    ("99", "100", "99–100", "99–100"),
    ("cxii", "cxiii", "cxii–cxiii", "cxii–cxiii"),
    ("cx", "112", "cx–112", "cx–112"),
    // Two digits would name another page.
    ("199", "200", "199–200", "199–200"),
    ("241", "358", "241–358", "241–358"),
    ("999", "1000", "999–1000", "999–1000"),
    ("124", "1242", "124–1242", "124–1242"),
    ("1296", "1301", "1296–301", "1296–301"),
    ("1200", "1301", "1200–301", "1200–1301"),
    ("1999", "2000", "1999–2000", "1999–2000"),
    // Only an older reading's pages can go backward.
    ("242", "241", "242–241", "242–241"),
    ("241", "cxi", "241–cxi", "241–cxi"),
  )
  expect cited_range(first, last, :mla) == "(Reed {mla})"
  expect cited_range(first, last, :chicago) == "(Reed n.d., {chicago})"
  expect cited_range(first, last, :apa) == "(Reed, n.d., pp. {first}–{last})"
  expect cited_range(first, last, :harvard) == "(Reed n.d., pp. {first}–{last})"
}

expect cited("[p. 241]/a", :mla) == "(Marsh 241)"
expect cited("[p. 103]/a", :chicago) == "(Marsh 1998, 103)"
expect cited("[p. 241]/so . . ./[p. 242]/on", :mla) == "(Marsh 241–42; ellipsis in original)"

test "someone who counts on from a range's first page comes to its last" (start: u16, length: u8) {
  first = Int(start) + 1
  last = first + length + 1
  range = try (try cited_range("{first}", "{last}", each(Style.mla, Style.chicago))).cut_last(' ').1
  digits = try (try range.strip_prefix("{first}–")).strip_suffix(")")
  var page = first + 1
  while page <= last and not "{page}".ends_with(digits) { page += 1 }
  expect page == last
}
