// Pastes some of a book's pages, and checks the numbers that they're given against the book's own.
type Folio = unprinted | in_left_header | in_right_header | at_top | at_foot | marked
type Gap = Int where 0 <= it <= 20

data Pasted { missing_after: Gap, folio: Folio }

// The pages are all numbered again after each answer, so a long reading would be slow.
type Pages = List<Pasted> where it.size <= 16

table printed(folio: Folio, number: Int) -> Text {
  :unprinted       | _ => "Rents rose."
  :in_left_header  | _ => "{number} THE FENS\nRents rose."
  :in_right_header | _ => "DRAINAGE {number}\nRents rose."
  :at_top          | _ => "- {number} -\nRents rose."
  :at_foot         | _ => "Rents rose.\n{number}"
  :marked          | _ => "[p. {number}]\nRents rose."
}

// The reading as she adds it. She has to give its first page if no numbers are found, and she
// answers only what she's asked, from the book's `numbers`.
fn as_added(text: Str, numbers: [PageNumber], gives_first_page: Bool) -> List<Sheet> {
  var choices = Choices.newest()
  leaves = breaks.split(text, choices.cutting)
  if gives_first_page or numbering.found_numbers(leaves) is none {
    choices.first_page = numbers.first()
  }

  var questions = rivals.questions_of(leaves, choices)
  for index, number in numbers {
    if not questions[index].is_open() { continue }
    choices.picked_pages[index] = number
    questions = rivals.questions_of(leaves, choices)
  }

  expect rivals.problem(questions) is none
  sheets_of(text, choices)
}

test "a page that prints its number is cited by it, whichever pages are pasted with it" (
  pages: Pages,
  gives_first_page: Bool,
) {
  var text = "", numbers = List<PageNumber>(), number = 41
  for page in pages {
    text.add("{printed(page.folio, number)}\n---\n")
    numbers.push(PageNumber { number })
    number += 1 + page.missing_after
  }

  cited = as_added(text, numbers, gives_first_page).map(sheet => sheet.number)
  for index, page in pages {
    if page.folio != :unprinted { expect cited[index] == numbers[index] }
    if index > 0 { expect cited[index - 1] < cited[index] }
  }
}

type Count = Int where 0 <= it <= 2
type Filler = nothing | blank_line | rule

// A page's mark, with the form feeds on each side of it, and a page after it that has no mark.
data Marked { missing_before: Gap, feeds_before: Count, filler: Filler, feeds_after: Count }
type MarkedPages = List<Marked> where it.size <= 6

test "a mark and one form feed are one break in either order, and each further one turns a page" (
  pages: MarkedPages,
) {
  var text = "[p. 41]\nword\n", expected: List<Int> = [41], number = 41
  for page in pages {
    number += 1 + page.missing_before
    filler = match page.filler {
      :nothing => ""
      :blank_line => "\n \n"
      :rule => "\n---\n"
    }

    text.add("\u{c}".repeat(page.feeds_before) + "[p. {number}]\n{filler}")
    text.add("\u{c}".repeat(page.feeds_after) + "word\n\u{c}word\n")
    number += if page.feeds_before > 0 { page.feeds_after } else { max(0, page.feeds_after - 1) }
    expected.extend([number, number + 1])
    number += 1
  }

  sheets = sheets_of(text, Choices.newest())
  expect sheets.flat_map(sheet => sheet.lines.map(_ => sheet.number.number)) == expected
}
