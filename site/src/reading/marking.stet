// Text that's copied from a PDF viewer often has its page numbers but no page breaks. This writes
// marks into it, where the student can see and correct them.
import unicode
import ../rules/page_number { PageNumber }
import ../rules/word { without_punctuation }
import ./numbering
import ./rows { rows_of }

pub type Edge = top | foot

// A row of the text that prints a page number.
pub data Folio {
  row: Int,
  number: PageNumber,
  // The row's other words.
  form: Text = "",
  // Whether another row has the same form, and the number doesn't look like a year.
  is_regular: Bool = false,
}

// A row such as "Table 2" is numbering something else.
const captions: List<Text> = [
  "chapter", "fig", "figure", "map", "part", "plate", "section", "table",
]

// Numbers that are closer together than this are more likely a list than pages.
const min_rows_apart = 4

// The best run of numbers that ends at `folio`. `previous` is the index of the link before.
data Link { folio: Folio, score: Int = 0, previous: Int? = none }

// The runs of two or more pages, in order. Their numbers rise from each run to the next.
pub fn runs_of_folios(text: Str) -> List<List<Folio>> {
  folios = folios_in(text)
  longest = longest_run(folios)
  by_length = runs_around(longest, folios)
  by_form = runs_around(longest_run(folios.filter(folio => folio.is_regular)), folios)

  // The longest run may be one of footnotes, which cuts across the pages' shorter runs.
  hides_pages = count_regular(by_form) > count_regular(by_length)
  if hides_pages and by_form.flatten().size >= longest.size { by_form } else { by_length }
}

fn count_regular(runs: [List<Folio>]) -> Int { runs.flatten().count(folio => folio.is_regular) }

fn folios_in(text: Str) -> List<Folio> {
  var folios = List<Folio>(), rows_by_form = Map<Text, Int>()
  for row, line in rows_of(text) {
    numbers = numbering.numbers_in(unicode.trim(line))
    if numbers.is_empty() { continue }
    words = unicode.words(line).map(word => without_punctuation(word).lower_ascii())
    if words is [name, _] and captions.has(name) { continue }
    form = words.filter(word => PageNumber.read(word) is none).join("")
    rows_by_form.get_or_insert(form, 0) += 1
    for number in numbers { folios.push(Folio { row, number, form }) }
  }

  for edit folio in folios {
    folio.is_regular = rows_by_form[folio.form] >= 2 and folio.number.number is not 1000..=2100
  }

  folios
}

// `main`, and then the longest runs that fit around it, in its own forms or in regular ones.
fn runs_around(main: [Folio], folios: [Folio]) -> List<List<Folio>> {
  forms = Set.of(main.map(folio => folio.form))
  var rest = folios.filter(folio => forms.has(folio.form) or folio.is_regular)
  var runs = List<List<Folio>>(), run = main.list()
  while run is [first, .., last] {
    rest.retain(folio => folio.precedes(first) or last.precedes(folio))
    runs.push(run)
    run = longest_run(rest)
  }

  runs.sorted_by(found => found[0].row)
}

fn Folio.precedes(self, other: Folio) -> Bool { @row < other.row and @number < other.number }

// The longest run of rows whose numbers go up by one, or now and then by two. It's empty unless it
// has at least two.
fn longest_run(folios: [Folio]) -> List<Folio> {
  var links = List<Link>(), by_number = Map<PageNumber, List<Int>>()
  for index, folio in folios {
    links.push(best_link(folio, links, by_number))
    by_number.get_or_insert(folio.number, []).push(index)
  }

  var run = List<Folio>(), next = links.find_max_by(link => link.score)
  while next is some(index) {
    run.push(links[index].folio)
    next = links[index].previous
  }

  if run.size >= 2 { run.reversed() } else { [] }
}

// `by_number` has the indexes of the earlier links that end at each number.
fn best_link(folio: Folio, earlier: [Link], by_number: Map<PageNumber, List<Int>>) -> Link {
  var best = Link { folio }
  near = [1, 2].flat_map(step => by_number.get(folio.number.plus(-step)) else [])
  for index in near.sorted() {
    link = earlier[index]
    if folio.row - link.folio.row < min_rows_apart { break }
    score = link.score + if link.folio.number.plus(1) == folio.number { 2 } else { 1 }
    if score > best.score { best = Link { folio, score, previous: index } }
  }

  best
}

// The text with a mark such as "[p. 42]" where each page begins.
pub fn with_marks(text: Str, edge: Edge) -> Text {
  var rows = rows_of(text)
  for _, start in reverse page_starts(runs_of_folios(text).flatten(), edge) {
    rows.insert(start.row, "[p. {start.number.label()}]")
  }

  rows.join("\n")
}

fn page_starts(run: [Folio], edge: Edge) -> List<Folio> {
  last = run.last() else return []
  if edge == :top { return run.list() }
  var starts = List<Folio>(), row = 0
  for folio in run {
    starts.push(Folio { row, number: folio.number })
    row = folio.row + 1
  }

  starts.push(Folio { row, number: last.number.plus(1) })
  starts
}
