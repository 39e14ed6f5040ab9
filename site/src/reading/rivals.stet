// A page whose number was only counted may print another. That could be its own, a chapter's or a
// year, so the student is asked, and the pages are numbered by her answers.
import ../rules/page_number { PageNumber }
import ./breaks { Leaf, PastedLine }
import ./numbering { edges_of, letters_of, numbers_in }
import ./reading { Choices }

// A number, and the line that prints it.
pub data Rival { number: PageNumber, line: Text }

// What a page's number could be. A page with no rivals has the proposed one.
pub data Question {
  key page_index: Int,
  proposed: PageNumber,
  rivals: List<Rival>,
  answer: PageNumber?,
}

pub fn Question.number(self) -> PageNumber {
  claim if @answer is some(picked) { result == picked } else { result == @proposed }

  @answer else @proposed
}

pub fn Question.is_open(self) -> Bool { not @rivals.is_empty() and @answer is none }

// Gives "p. 43 or 58".
pub fn Question.label(self) -> Text {
  "p. {@proposed.label()}" + @rivals.map(rival => " or {rival.number.label()}").join("")
}

pub fn problem(questions: [Question]) -> Text? {
  claim (result is none)
    == every question in questions { question.rivals.is_empty() or question.answer is not none }

  open = try questions.first_where(question => question.is_open())
  "Pick a number for the page that could be {open.label()}."
}

// A range of pages can't cite a quotation that runs backward. Two excerpts may share a page.
pub fn disorder(questions: [Question]) -> Text? {
  claim (result is none) == every later in 0..questions.size {
    every earlier in 0..later { questions[earlier].number() <= questions[later].number() }
  }

  for index in 1..questions.size {
    (from, to) = (questions[index - 1].number(), questions[index].number())
    if to < from {
      return "The pages go back from p. {from.label()} to p. {to.label()}. Correct their numbers or their order, or make them two readings."
    }
  }

  none
}

// There's one for each page.
pub fn questions_of(leaves: [Leaf], choices: Choices) -> List<Question> {
  claim result.size == leaves.size

  // Whatever she picks, a marked page isn't asked about, and has the number that it had before.
  claim every index, leaf in leaves {
    if leaf.mark is not none {
      result[index].rivals.is_empty()
        and result[index].number() == numbering.page_numbers(leaves, choices)[index]
    }
  }

  // That's its mark, unless she has given a first page.
  claim every index, leaf in leaves {
    if leaf.mark is some(mark) and choices.first_page is none { result[index].number() == mark }
  }

  // A first page that she gives stands too.
  claim if choices.first_page is some(given) and result.first() is some(first) {
    first.number() == given
  }

  weigh(evidence_of(leaves, choices), choices.picked_pages)
}

// What's known of a page before she has answered anything.
data Evidence {
  found: PageNumber,
  // Whether `found` is its mark, a printed number that's believed, or the first page as she gave
  // it.
  is_settled: Bool,
  believed: PageNumber?,
  // These are its rivals if they come after the page before it, and aren't the counted number.
  candidates: List<Rival> = [],
}

// Whether the first or last line of the page at `index` prints `number`, which doesn't repeat.
spec fn prints(leaves: [Leaf], index: Size, number: PageNumber) -> Bool {
  lines = leaves.get(index)?.lines else return false
  any row, line in lines {
    (row == 0 or row == lines.size - 1)
      and numbers_in(line.text).has(number)
      and not is_repeated(number, line, leaves, index)
  }
}

// Whether the pages can count on from `number` at `index` without passing a settled one.
spec fn leaves_room(pages: [Evidence], index: Size, number: PageNumber) -> Bool {
  every later in index..pages.size {
    found = pages[later].found
    not pages[later].is_settled
      or if number.is_arabic == found.is_arabic {
        number.number + later - index <= found.number
      } else {
        found.is_arabic
      }
  }
}

fn evidence_of(leaves: [Leaf], choices: Choices) -> List<Evidence> {
  claim result.size == leaves.size
  claim every index, page in result {
    is_given = leaves[index].mark is not none or (index == 0 and choices.first_page is not none)
    page.found == numbering.page_numbers(leaves, choices)[index]
      and page.believed == numbering.printed_numbers(leaves)[index]
      and page.is_settled == (is_given or page.believed == page.found)
  }

  // A settled page has no candidates. Any other has each number that it prints and has room for.
  claim every page in result { not page.is_settled or page.candidates.is_empty() }
  claim if result.any(page => page.is_settled) {
    every index, page in result {
      every number: PageNumber {
        if not page.is_settled
            and prints(leaves, index, number)
            and leaves_room(result, index, number) {
          page.candidates.any(rival => rival.number == number)
        }
      }
    }
  }

  found = numbering.page_numbers(leaves, choices)
  believed = numbering.printed_numbers(leaves)
  var pages = List.filled_by(leaves.size, index => {
    is_given = leaves[index].mark is not none or (index == 0 and choices.first_page is not none)
    is_settled = is_given or believed[index] == found[index]
    Evidence { found: found[index], is_settled, believed: believed[index] }
  })

  // Until some page has a number, there's nothing to count from.
  if not pages.any(page => page.is_settled) { return pages }

  // The most that this page can be, if the next settled one and those between are to follow it.
  var highest: PageNumber? = none
  spec unweighed = pages
  for index in reverse 0..pages.size {
    invariant every at, page in pages {
      page == Evidence { ..unweighed[at], candidates: page.candidates }
    }

    invariant if highest is some(limit) {
      any later in index..pages.size {
        unweighed[later].is_settled
          and limit.is_arabic == found[later].is_arabic
          and limit.number + later - index == found[later].number
      }
    }

    invariant every at in index..pages.size {
      every number: PageNumber {
        if not pages[at].is_settled
            and prints(leaves, at, number)
            and leaves_room(unweighed, at, number) {
          pages[at].candidates.any(rival => rival.number == number)
        }
      }
    }

    highest = if pages[index].is_settled { found[index] } else { highest?.plus(-1) }
    if not pages[index].is_settled { pages[index].candidates = candidates(leaves, index, highest) }
  }

  pages
}

fn candidates(leaves: [Leaf], index: Int, highest: PageNumber?) -> List<Rival> {
  claim every number: PageNumber {
    if index >= 0 and prints(leaves, index, number) and number <= (highest else number) {
      result.any(rival => rival.number == number)
    }
  }

  var found = List<Rival>()
  for line in outer_lines(leaves[index]) {
    for number in numbers_in(line.text) {
      if highest is some(limit) and number > limit { continue }
      if is_repeated(number, line, leaves, index) { continue }
      if found.all(rival => rival.number != number) {
        found.push(Rival { number, line: line.text })
      }
    }
  }

  found
}

fn outer_lines(leaf: Leaf) -> List<PastedLine> {
  leaf.lines.first_items(1) + leaf.lines.last_items(1)
}

// Whether a neighbor prints the number too. Left and right pages often have their own headers, so
// the same header also counts if it's two pages away.
fn is_repeated(number: PageNumber, line: PastedLine, leaves: [Leaf], index: Int) -> Bool {
  [-2, -1, 1, 2].any(distance => {
    leaf = leaves.get(index + distance) else return false
    alike = edges_of(leaf).filter(other => letters_of(other) == letters_of(line))
    lines = if distance.abs() == 1 { alike + outer_lines(leaf) } else { alike }
    lines.any(other => numbers_in(other.text).has(number))
  })
}

spec fn has_own_number(page: Evidence, question: Question) -> Bool {
  page.is_settled or question.number() != question.proposed
}

// The number that a rival has to come after. There's none until some page has a number of its own.
spec fn number_before(pages: [Evidence], questions: [Question], index: Int) -> PageNumber? {
  require 0 <= index <= questions.size <= pages.size

  has_begun = any earlier in 0..index { has_own_number(pages[earlier], questions[earlier]) }

  if has_begun { questions[index - 1].number() } else { none }
}

spec fn rivals_due(page: Evidence, counted: PageNumber, before: PageNumber?) -> [Rival] {
  page.candidates.filter(rival => {
    page.believed != counted
      and rival.number != counted
      and if before is some(low) { low < rival.number } else { true }
  })
}

spec fn follows_pick(question: Question, pick: PageNumber?) -> Bool {
  is_offered = pick == question.proposed or any rival in question.rivals { pick == rival.number }
  question.answer == if is_offered { pick } else { none }
}

// An answer only counts while it's one of its page's choices. Those can change with the first page
// or with another answer, and then she's asked again.
fn weigh(pages: [Evidence], picked: Map<Int, PageNumber>) -> List<Question> {
  claim result.size == pages.size

  // Every candidate that differs from the count and keeps the pages rising is put to her, and
  // nothing else is. A page whose believed number is the counted one has no rival.
  claim every index, question in result {
    question.rivals
      == rivals_due(pages[index], question.proposed, number_before(pages, result, index))
  }

  // Her pick of a rival always counts, and no answer counts unless it was one of the choices.
  claim every index, question in result { follows_pick(question, picked.get(index)) }

  // No pick, for this page or another, moves a settled page.
  claim every index, page in pages {
    if page.is_settled and page.candidates.is_empty() { result[index].number() == page.found }
  }

  // A page that has a rival is either still in question, or has the number that she picked.
  claim every index, question in result {
    question.rivals.is_empty() or question.is_open() or picked.get(index) == question.number()
  }

  // Nothing is renumbered unless she has picked something, so older readings stay as they were.
  claim if picked.is_empty() {
    every index, question in result { question.number() == pages[index].found }
  }

  // Up to the first page that has a number of its own, they're counted back and rule nothing out.
  var questions = List<Question>(), has_begun = false
  for index, page in pages {
    invariant questions.size == index
    invariant has_begun
      == any earlier in 0..index { has_own_number(pages[earlier], questions[earlier]) }

    previous = if has_begun { questions.last()?.number() } else { none }
    proposed = if page.is_settled {
      page.found
    } else if previous is some(number) {
      count_on(number, pages[index - 1].found, page.found)
    } else {
      count_back(pages, picked, index)
    }

    rivals = page.rivals(proposed, previous)
    pick = picked.get(index)
    picks_rival = rivals.any(rival => pick == rival.number)
    answer = if picks_rival or pick == proposed { pick } else { none }
    questions.push(Question { page_index: index, proposed, rivals, answer })
    has_begun = has_begun or page.is_settled or picks_rival
  }

  questions
}

fn Evidence.rivals(self, counted: PageNumber, previous: PageNumber?) -> List<Rival> {
  claim result == rivals_due(self, counted, previous)

  if @believed == counted { return [] }
  @candidates.filter(rival => {
    rival.number != counted and not (previous is some(number) and rival.number <= number)
  })
}

// The page after `previous`, where the two were found to be `found_before` and `found`. A gap
// between those stays a gap, and page 1 still ends a preface.
fn count_on(previous: PageNumber, found_before: PageNumber, found: PageNumber) -> PageNumber {
  if found.follows(previous) or found.is_arabic != found_before.is_arabic { return found }
  previous.plus(found.number - found_before.number)
}

// Counts back to a page from the next one that has a number of its own.
fn count_back(pages: [Evidence], picked: Map<Int, PageNumber>, index: Int) -> PageNumber {
  for later in index + 1..pages.size {
    if pages[later].is_settled { break }
    pick = picked.get(later) else continue
    if pages[later].candidates.any(rival => rival.number == pick) {
      return pick.plus(index - later)
    }
  }

  pages[index].found
}
