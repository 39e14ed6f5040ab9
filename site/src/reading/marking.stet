// Text that's copied from a PDF viewer often has its page numbers but no page breaks. This writes
// marks into it, where the student can see and correct them.
import unicode
import ../rules/page_number { PageNumber }
import ./breaks
import ./numbering

pub type Edge = top | foot

// A row of the text that prints a page number.
pub data Folio { row: Int, number: PageNumber }

// Numbers that are closer together than this are more likely a list than pages.
const min_rows_apart = 4

// The best run of numbers that ends at `folio`. `previous` is the index of the link before.
data Link { folio: Folio, score: Int = 0, previous: Int? = none }

// The longest run of rows whose numbers go up by one, or now and then by two. It's empty unless it
// has at least two.
pub fn run_of_folios(text: Str) -> List<Folio> {
  links = links_in(text)
  var run = List<Folio>(), next = links.find_max_by(link => link.score)
  while next is some(index) {
    run.push(links[index].folio)
    next = links[index].previous
  }

  if run.size >= 2 { run.reversed() } else { [] }
}

fn links_in(text: Str) -> List<Link> {
  var links = List<Link>()
  for row, line in breaks.rows_of(text) {
    for number in numbering.numbers_in(unicode.trim(line)) {
      links.push(best_link(Folio { row, number }, links))
    }
  }

  links
}

fn best_link(folio: Folio, earlier: [Link]) -> Link {
  var best = Link { folio }
  for index, link in earlier {
    if folio.row - link.folio.row < min_rows_apart { break }
    step = folio.number.number - link.folio.number.number
    if folio.number.is_arabic != link.folio.number.is_arabic or step is not (1 | 2) { continue }
    score = link.score + if step == 1 { 2 } else { 1 }
    if score > best.score { best = Link { folio, score, previous: index } }
  }

  best
}

// The text with a mark such as "[p. 42]" where each page begins.
pub fn with_marks(text: Str, edge: Edge) -> Text {
  var rows = breaks.rows_of(text)
  for _, start in reverse page_starts(run_of_folios(text), edge) {
    rows.insert(start.row, "[p. {start.number.label()}]")
  }

  rows.join("\n")
}

fn page_starts(run: [Folio], edge: Edge) -> List<Folio> {
  last = run.last() else return []
  if edge == :top { return run.list() }
  var starts = List<Folio>(), row = 0
  for folio in run {
    starts.push(Folio { row, number: folio.number })
    row = folio.row + 1
  }

  starts.push(Folio { row, number: last.number.plus(1) })
  starts
}
