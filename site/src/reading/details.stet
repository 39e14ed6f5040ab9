// A reading's details while they're being typed.
import unicode
import ../rules/page_number { PageNumber }
import ./reading { Choices, Reading }

pub data Details {
  author: Text = "",
  title: Text = "",
  year: Text = "",
  first_page: Text = "",
  picked_pages: Map<Int, PageNumber> = Map(),
}

pub fn details_of(reading: Reading) -> Details {
  first_page = reading.choices.first_page?.label() else ""
  Details {
    author: reading.author,
    title: reading.title,
    year: reading.year,
    first_page,
    picked_pages: reading.choices.picked_pages,
  }
}

pub fn Details.page(self) -> PageNumber? { PageNumber.read(unicode.trim(@first_page)) }

// Pages are never numbered by a guess, so a text that has no numbers needs its first page given.
pub fn Details.problem(self, has_numbers: Bool) -> Text? {
  if unicode.trim(@author).is_empty() { return "Give the author, as it should be cited." }
  if not @first_page.is_blank() and @page() is none {
    return "Give the first page as a number, such as 41 or xii."
  }

  if not has_numbers and @page() is none {
    return "No page numbers were found, so give the first page’s."
  }

  none
}

pub fn Details.applied_to(self, take choices: Choices) -> Choices {
  Choices { ..choices, first_page: @page(), picked_pages: @picked_pages }
}

pub fn Details.apply_to(self, edit reading: Reading) {
  reading.author = unicode.trim(@author)
  reading.title = unicode.trim(@title)
  reading.year = unicode.trim(@year)
  reading.choices = @applied_to(reading.choices)
}
