// A page whose number was only counted may print another. That could be its own, a chapter's or a
// year, so the student is asked, and the pages are numbered by her answers.
import ../rules/page_number { PageNumber }
import ./breaks { Leaf, Line }
import ./numbering { edges_of, letters_of, numbers_in }
import ./reading { Choices }

// A number, and the line that prints it.
pub data Rival { number: PageNumber, line: Text }

// What a page's number could be. A page with no rivals has the proposed one.
pub data Question {
  key page_index: Int,
  proposed: PageNumber,
  rivals: List<Rival>,
  answer: PageNumber?,
}

pub fn Question.number(self) -> PageNumber { @answer else @proposed }
pub fn Question.is_open(self) -> Bool { not @rivals.is_empty() and @answer is none }

// Gives "p. 43 or 58".
pub fn Question.label(self) -> Text {
  "p. {@proposed.label()}" + @rivals.map(rival => " or {rival.number.label()}").join("")
}

pub fn problem(questions: [Question]) -> Text? {
  claim (result is none) == every question in questions { not question.is_open() }

  open = try questions.first_where(question => question.is_open())
  "Pick a number for the page that could be {open.label()}."
}

// There's one for each page.
pub fn questions_of(leaves: [Leaf], choices: Choices) -> List<Question> {
  weigh(evidence_of(leaves, choices), choices.picked_pages)
}

// What's known of a page before she has answered anything.
data Evidence {
  found: PageNumber,
  // Whether `found` is its mark, a printed number that's believed, or the first page as she gave
  // it.
  is_settled: Bool,
  believed: PageNumber?,
  // These are its rivals if they come after the page before it, and aren't the counted number.
  candidates: List<Rival> = [],
}

fn evidence_of(leaves: [Leaf], choices: Choices) -> List<Evidence> {
  found = numbering.page_numbers(leaves, choices)
  believed = numbering.printed_numbers(leaves)
  var pages = List.filled_by(leaves.size, index => {
    is_given = leaves[index].mark is not none or (index == 0 and choices.first_page is not none)
    is_settled = is_given or believed[index] == found[index]
    Evidence { found: found[index], is_settled, believed: believed[index] }
  })

  // Until some page has a number, there's nothing to count from.
  if not pages.any(page => page.is_settled) { return pages }

  // The most that this page can be, if the next settled one and those between are to follow it.
  var highest: PageNumber? = none
  for index in reverse 0..pages.size {
    highest = if pages[index].is_settled { found[index] } else { highest?.plus(-1) }
    if not pages[index].is_settled { pages[index].candidates = candidates(leaves, index, highest) }
  }

  pages
}

fn candidates(leaves: [Leaf], index: Int, highest: PageNumber?) -> List<Rival> {
  var found = List<Rival>()
  for line in outer_lines(leaves[index]) {
    for number in numbers_in(line.text) {
      if highest is some(limit) and number > limit { continue }
      if is_repeated(number, line, leaves, index) { continue }
      if found.all(rival => rival.number != number) {
        found.push(Rival { number, line: line.text })
      }
    }
  }

  found
}

fn outer_lines(leaf: Leaf) -> List<Line> { leaf.lines.first_items(1) + leaf.lines.last_items(1) }

// Whether a neighbor prints the number too. Left and right pages often have their own headers, so
// the same header also counts if it's two pages away.
fn is_repeated(number: PageNumber, line: Line, leaves: [Leaf], index: Int) -> Bool {
  [-2, -1, 1, 2].any(distance => {
    leaf = leaves.get(index + distance) else return false
    alike = edges_of(leaf).filter(other => letters_of(other) == letters_of(line))
    lines = if distance.abs() == 1 { alike + outer_lines(leaf) } else { alike }
    lines.any(other => numbers_in(other.text).has(number))
  })
}

// An answer only counts while it's one of its page's choices. Those can change with the first page
// or with another answer, and then she's asked again.
fn weigh(pages: [Evidence], picked: Map<Int, PageNumber>) -> List<Question> {
  claim result.size == pages.size

  // A page that has a rival is either still in question, or has the number that she picked.
  claim every index, question in result {
    question.rivals.is_empty() or question.is_open() or picked.get(index) == question.number()
  }

  // Nothing is renumbered unless she has picked something, so older readings stay as they were.
  claim if picked.is_empty() {
    every index, question in result { question.number() == pages[index].found }
  }

  // Up to the first page that has a number of its own, they're counted back and rule nothing out.
  var questions = List<Question>(), has_begun = false
  for index, page in pages {
    previous = if has_begun { questions.last()?.number() } else { none }
    proposed = if page.is_settled {
      page.found
    } else if previous is some(number) {
      count_on(number, pages[index - 1].found, page.found)
    } else {
      count_back(pages, picked, index)
    }

    rivals = page.rivals(proposed, previous)
    pick = picked.get(index)
    picks_rival = rivals.any(rival => pick == rival.number)
    answer = if picks_rival or pick == proposed { pick } else { none }
    questions.push(Question { page_index: index, proposed, rivals, answer })
    has_begun = has_begun or page.is_settled or picks_rival
  }

  questions
}

fn Evidence.rivals(self, counted: PageNumber, previous: PageNumber?) -> List<Rival> {
  if @believed == counted { return [] }
  @candidates.filter(rival => {
    rival.number != counted and not (previous is some(number) and rival.number <= number)
  })
}

// The page after `previous`, where the two were found to be `found_before` and `found`. A gap
// between those stays a gap, and page 1 still ends a preface.
fn count_on(previous: PageNumber, found_before: PageNumber, found: PageNumber) -> PageNumber {
  if found.follows(previous) or found.is_arabic != found_before.is_arabic { return found }
  previous.plus(found.number - found_before.number)
}

// Counts back to a page from the next one that has a number of its own.
fn count_back(pages: [Evidence], picked: Map<Int, PageNumber>, index: Int) -> PageNumber {
  for later in index + 1..pages.size {
    if pages[later].is_settled { break }
    pick = picked.get(later) else continue
    if pages[later].candidates.any(rival => rival.number == pick) {
      return pick.plus(index - later)
    }
  }

  pages[index].found
}
