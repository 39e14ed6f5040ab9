fn quote_in(id: Str, chapter_id: Text?, reading_id: Str = "marsh") -> Quote {
  Quote { id, reading_id, clip: Clip { from: 1, to: 2 }, chapter_id }
}

fn filed() -> Notebook {
  Notebook {
    ..Notebook(),
    chapters: [Chapter { id: "one", title: "One" }, Chapter { id: "two", title: "Two" }],
    quotes: [
      quote_in("a", "two"),
      quote_in("b", none),
      quote_in("c", "gone"),
      quote_in("d", "two", reading_id: "reed"),
    ],
  }
}

fn grouped(notebook: Notebook) -> List<Text> {
  notebook.groups().map(quotes => quotes.map(quote => quote.id).join(""))
}

expect grouped(filed()) == ["", "ad", "bc"]
expect grouped(Notebook()) == [""]

test "a reading takes only its own quotes with it" {
  var notebook = filed()
  notebook.remove_reading("marsh")
  expect grouped(notebook) == ["", "d", ""]
}
