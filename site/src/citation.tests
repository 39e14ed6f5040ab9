import ./reading/layout { laid_out }
import ./rules/clip { Clip }
import ./rules/word { Word }

const marsh = Reading { id: "m", author: "Marsh", title: "Fens", year: "1998" }
const whole = Clip { from: 0, to: 99 }

fn cited(text: Str, style: Style, clip: Clip = whole, reading: Reading = marsh) -> Text? {
  cite(Extract(clip, laid_out(text).words, []), reading, style)
}

expect cited("a|b", :apa) == "(Marsh, 1998, pp. 1–2)"
expect cited("a|b", :mla) == "(Marsh 1–2)"
expect cited("a|b", :chicago) == "(Marsh 1998, 1–2)"
expect cited("a b", :harvard) == "(Marsh 1998, p. 1)"
expect cited("a", :apa, reading: Reading { ..marsh, year: "" }) == "(Marsh, n.d., p. 1)"
expect cited("", :apa) is none

test "the author's own ellipses and brackets are told from the student's" {
  text = "so . . . thay [sic] all went"
  expect cited(text, :mla) == "(Marsh 1; ellipsis in original; brackets in original)"
  var clip = whole
  clip.set_struck(7, 7, true)
  clip.set_insertion(9, "home")
  expect cited(text, :mla, clip: clip)
    == "(Marsh 1; some ellipses in original; some brackets in original)"
}

fn cited_note(style: Style, number: Int?) -> Text? {
  note = Note { line: 0, number }
  words = laid_out("[p. 41]/a").words.map(word => Word { ..word, role: :note(note) })
  cite(Extract(Clip { ..whole, note }, words, []), marsh, style)
}

test cited_note {
  :apa, 12       => "(Marsh, 1998, p. 41, footnote 12)"
  :mla, 12       => "(Marsh 41n12)"
  :chicago, 12   => "(Marsh 1998, 41n12)"
  :harvard, 12   => "(Marsh 1998, p. 41, n. 12)"
  :apa, none     => "(Marsh, 1998, p. 41, footnote)"
  :mla, none     => "(Marsh 41n)"
  :chicago, none => "(Marsh 1998, 41n)"
  :harvard, none => "(Marsh 1998, p. 41, n.)"
}
