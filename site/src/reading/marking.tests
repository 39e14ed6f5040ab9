import ../texts { pasted }
import ./breaks

fn marked(text: Str, edge: Edge) -> Text { with_marks(pasted(text), edge) }

expect marked("a/8 FENS/a/a/a/RIOT 9/a", :top) == pasted("a/[p. 8]/8 FENS/a/a/a/[p. 9]/RIOT 9/a")
expect marked("a/8/a/1790/a/9/a", :foot) == pasted("[p. 8]/a/8/[p. 9]/a/1790/a/9/[p. 10]/a")

test "a list, or a number on its own, marks nothing" {
  text = each("", "a/41/a", "1 Eels/2 Geese/3 Turf")
  expect marked(text, each(Edge.all)) == pasted(text)
}

test "an opening page may have its number at the foot, and the rest at the top" {
  run = runs_of_folios(pasted("a/7/8 FENS/a/a/a/RIOT 9/a/a/a/10 FENS")).flatten()
  expect run.map(folio => folio.number.number) == [8, 9, 10]
}

// The runs among `rows`, once a page's worth of text is put after each but the last.
fn runs(rows: Str) -> Text {
  found = runs_of_folios(pasted(rows).lines().join("\na\na\na\n"))
  found.map(run => run.map(folio => folio.number.label()).join(" ")).join(", ")
}

test runs {
  "7/8/41/42/43/58/59"       => "7 8, 41 42 43, 58 59"
  "xi/xii/- 1 -/- 2 -/- 3 -" => "xi xii, 1 2 3"
  "41 FENS/42 FENS/58/59"    => "41 42, 58 59"
  "1041/1042/1058/1059"      => "1041 1042, 1058 1059"
  "41/42/43/7/8/58/59"       => "41 42 43, 58 59"
  "41/42/58"                 => "41 42"
}

test "years, captions and footnotes make no further run, and hide none" {
  expect runs("41 FENS/42 FENS/1790/1791") == "41 42"
  expect runs("41 FENS/42 FENS/70 Geese/71 Eels") == "41 42"
  expect runs("Table 1/Table 2/41 FENS/42 FENS/43 FENS") == "41 42 43"
  expect runs("Table 1/Table 2/41 FENS/42 FENS/58 FENS/59 FENS") == "41 42, 58 59"
  expect runs("41/42/58/Table 43/59") == "41 42, 58 59"
  expect runs("41/1 Darby/2 Marsh/42/3 Reed/58/59") == "41 42, 58 59"
}

type Style = bare | one_header | left_and_right | by_chapter
type Length = Int where 2 <= it <= 5
type Gap = Int where 1 <= it <= 20

data Excerpt { pages: Length, missing_after: Gap, has_tables: Bool }

type Excerpts = List<Excerpt> where 2 <= it.size <= 6

fn folio_line(style: Style, number: Int, chapter: Int) -> Text {
  match style {
    :bare => "{number}"
    :one_header => "{number} THE FENS"
    :left_and_right => if number % 2 == 0 { "{number} THE FENS" } else { "DRAINAGE {number}" }
    :by_chapter => "{number} EELS{" AND EELS".repeat(chapter)}"
  }
}

test "once runs of a book's pages are marked, every word is on the page that prints it" (
  excerpts: Excerpts,
  style: Style,
  edge: Edge,
) {
  var text = "", expected = List<PageNumber?>(), number = 41, tables = 0
  for chapter, excerpt in excerpts {
    for _ in 0..excerpt.pages {
      if excerpt.has_tables { tables += 1 }
      body = if excerpt.has_tables { "word\nTable {tables}\nword" } else { "word\nand\nword" }
      folio = folio_line(style, number, chapter)
      text.add(if edge == :top { "{folio}\n{body}\n" } else { "{body}\n{folio}\n" })
      expected.grow_by(2, PageNumber { number })
      number += 1
    }

    number += excerpt.missing_after
  }

  leaves = breaks.split(with_marks(text, edge), :pairing)
  expect expected
    == leaves.flat_map(leaf => leaf.lines.filter(line => line.text == "word").map(_ => leaf.mark))
}
