// How the tests write a reading's text, and some texts that several of them use.
import ./reading/layout { Layout }
import ./reading/reading { Choices }

// In a test's text, "/" is a line break and "|" is a form feed.
pub fn pasted(text: Str) -> Text { text.replace("|", "\u{c}").replace("/", "\n") }

pub fn laid_out(text: Str, choices: Choices = Choices.newest()) -> Layout {
  Layout(pasted(text), choices)
}

// The first piece that reads as `text`.
pub fn place_of(layout: Layout, text: Str) -> Int {
  pieces = layout.sheets.flat_map(sheet => sheet.lines).flat_map(line => line.pieces)
  pieces.first_where(piece => piece.text == text)?.at else panic("no such piece")
}

// A speaker's name heads both pages, so it's taken for a header.
pub const hamlet = "[p. 41]/HAMLET/I loved you once./OPHELIA/You made me believe so./[p. 42]/HAMLET/Thou should have doubted him."

// Two notes come between the halves of a word.
pub const rents = "[p. 41]/Rents rose.12 They lost their inde-/12 See Darby. He gives no figures/for the south./13 Ibid./41/[p. 42]/pendence at last."

// All of its body, once its notes are found.
pub const rents_quoted =
  "“Rents rose. They lost their independence at last.” (Reed, n.d., pp. 41–42)"
