// In these texts, "/" is a line break.
fn marked(text: Str, edge: Edge) -> Text {
  with_marks(text.replace("/", "\n"), edge).replace("\n", "/")
}

expect marked("a/8 FENS/a/a/a/RIOT 9/a", :top) == "a/[p. 8]/8 FENS/a/a/a/[p. 9]/RIOT 9/a"
expect marked("a/8/a/1790/a/9/a", :foot) == "[p. 8]/a/8/[p. 9]/a/1790/a/9/[p. 10]/a"

test "a list, or a number on its own, marks nothing" {
  text = each("", "a/41/a", "1 Eels/2 Geese/3 Turf")
  expect marked(text, each(Edge.all)) == text
}

test "an opening page may have its number at the foot, and the rest at the top" {
  run = run_of_folios("a/7/8 FENS/a/a/a/RIOT 9/a/a/a/10 FENS".replace("/", "\n"))
  expect run.map(folio => folio.number.number) == [8, 9, 10]
}
