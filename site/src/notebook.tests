import ./rules/page_number { PageNumber }

fn quote_in(id: Str, chapter_id: Text?, reading_id: Str = "marsh") -> Quote {
  Quote { id, reading_id, clip: Clip { from: 1, to: 2 }, chapter_id }
}

fn filed() -> Notebook {
  Notebook {
    ..Notebook(),
    chapters: [Chapter { id: "one", title: "One" }, Chapter { id: "two", title: "Two" }],
    quotes: [
      quote_in("a", "two"),
      quote_in("b", none),
      quote_in("c", "gone"),
      quote_in("d", "two", reading_id: "reed"),
    ],
  }
}

fn grouped(notebook: Notebook) -> List<Text> {
  notebook.groups().map(quotes => quotes.map(quote => quote.id).join(""))
}

expect grouped(filed()) == ["", "ad", "bc"]
expect grouped(Notebook()) == [""]

test "a reading takes only its own quotes with it" {
  var notebook = filed()
  notebook.remove_reading("marsh")
  expect grouped(notebook) == ["", "d", ""]
}

const broken_text = "a com-\nmons and inde-\nFEN LIFE\n---\n58 THE FENS\npendence, drain-\nage"

type Step = approve_all | skip(line: u8, is_skipped: Bool) | pick_page(is_far: Bool)

test "a mend is approved only if she approved those two halves, and stays so while it stands" (
  steps: List<Step>,
) {
  choices = Choices { ..Choices(), first_page: PageNumber { number: 42 } }
  var notebook = Notebook {
    ..Notebook(),
    readings: [Reading { id: "r", author: "", title: "", choices }],
  }

  var approved = Set<(Int, Int)>(), breaks = copy Layout(broken_text, choices).breaks
  for step in steps {
    notebook.change_reading("r", broken_text, it => match step {
      :approve_all => for found in breaks { it.choices.approved_mends[found.at] = found.mend }
      :skip(line, is_skipped) => it.choices.skipped_lines[Int(line) % 6] = is_skipped
      :pick_page(is_far) => it.choices.picked_pages[1] = PageNumber {
        number: if is_far { 58 } else { 43 },
      }
    })

    breaks = Layout(broken_text, notebook.readings[0].choices).breaks
    standing = Set.of(breaks.map(found => (found.at, found.tail_at)))
    approved = if step is :approve_all { standing } else { approved.intersection(standing) }
    expect every found in breaks { found.is_approved == approved.has((found.at, found.tail_at)) }
  }
}
