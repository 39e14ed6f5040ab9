// Works out what number each pasted page has.
import unicode
import ../rules/page_number { PageNumber }
import ./breaks { Leaf, PastedLine }
import ./reading { Choices }

// Only this many lines at the top or the foot of a page can be a header, a footer or its number.
pub const edge_lines = 3

pub fn is_at_edge(index: Int, line_count: Int) -> Bool {
  index < edge_lines or index >= line_count - edge_lines
}

// Whether a line reads like part of a sentence, which a header doesn't.
pub fn is_like_prose(line: Str) -> Bool {
  (first, _) = unicode.split_prefix_where(line, unicode.is_lower)
  (_, stop) = unicode.split_suffix_where(line, c => c is '.' | ',' | ';' | ':' | '-' | '”' | '"')
  not first.is_empty() or not stop.is_empty()
}

// The page numbers that a line could be printing, as "- 42 -" and "42 THE FENS" could.
pub fn numbers_in(line: Str) -> List<PageNumber> {
  bare = unicode.trim_where(line, c => c is '-' | '–' | '—' | '[' | ']' | ' ')
  if PageNumber.read(bare) is some(number) { return [number] }
  words = unicode.words(line)
  if words.is_empty() or is_like_prose(line) { return [] }
  if words is ["Page", number, "of", _] { return [number].filter_map(PageNumber.read) }
  [words[0], words[words.size - 1]].filter_map(PageNumber.read)
}

// What stays the same in a header from page to page.
pub fn letters_of(line: PastedLine) -> Text {
  Text.from_chars(line.text.char_list().filter(unicode.is_letter))
}

// The number that's printed on each page.
pub fn printed_numbers(leaves: [Leaf]) -> List<PageNumber?> {
  claim result.size == leaves.size

  sure = numbers_in_step(leaves)
  var headers = Set<Text>()
  for index, leaf in leaves {
    number = sure[index] else continue
    headers.extend(edges_of(leaf).filter(line => numbers_in(line.text).has(number)).map(letters_of))
  }

  List.filled_by(
    leaves.size,
    index => sure[index] else lone_number(leaves[index], headers, sure, index),
  )
}

// A page that was pasted without its neighbors is in step with none. Its number is believed if it's
// in the same header as a sure one, and keeps the pages in order.
fn lone_number(leaf: Leaf, headers: Set<Text>, sure: [PageNumber?], index: Int) -> PageNumber? {
  earlier = sure[..index].filter_map(number => number).last()
  later = sure[index..].filter_map(number => number).first()
  for line in edges_of(leaf) {
    // A bare number on an opening page is more likely its chapter's.
    letters = letters_of(line)
    if not headers.has(letters) or (letters.is_empty() and earlier is none) { continue }
    for number in numbers_in(line.text).sorted() {
      if earlier is some(low) and number <= low { continue }
      if later is some(high) and number >= high { continue }
      return number
    }
  }

  none
}

// A number is sure if another page's is in step with it, which a year or a chapter's number isn't.
fn numbers_in_step(leaves: [Leaf]) -> List<PageNumber?> {
  candidates = leaves.map(leaf => edges_of(leaf).flat_map(line => numbers_in(line.text)))

  // Numbers that are in step all count back to the same first page.
  var votes = Map<PageNumber, Int>()
  for index, numbers in candidates {
    for number in Set.of(numbers) { votes.get_or_insert(number.plus(-index), 0) += 1 }
  }

  List.filled_by(leaves.size, index => {
    believed = candidates[index].filter(number => votes[number.plus(-index)] >= 2)
    believed.max_by(number => votes[number.plus(-index)])
  })
}

pub fn edges_of(leaf: Leaf) -> List<PastedLine> {
  leaf.lines.first_items(edge_lines) + leaf.lines.last_items(edge_lines)
}

// Every page's number, by the marks if there are any and otherwise by what's printed, since the two
// may count differently. A page with neither is counted from its neighbors. It's none if no page
// has a number.
pub fn found_numbers(leaves: [Leaf]) -> List<PageNumber>? {
  claim if result is some(found) { found.size == leaves.size }
  claim every index, leaf in leaves {
    if leaf.mark is some(mark) { result is some(found) and found[index] == mark }
  }

  marks = leaves.map(leaf => leaf.mark)
  known = if marks.any(mark => mark is not none) { marks } else { printed_numbers(leaves) }
  var numbers = List<PageNumber>()
  for index, number in known {
    counted_on = numbers.last()?.plus(1)
    counted_back = count_back(known[index..])

    // The first page after a preface often has no number printed on it.
    opens_book = counted_on?.is_arabic == false and counted_back == PageNumber { number: 1 }
    numbers.push(
      try (if opens_book { counted_back } else { number else counted_on else counted_back })
    )
  }

  numbers
}

fn count_back(known: [PageNumber?]) -> PageNumber? {
  distance = try known.find_where(number => number is not none)
  known[distance]?.plus(-distance)
}

// The numbers before any rival is weighed. A `first_page` shifts those that were found, so any gap
// in them stays a gap. Shifting a preface leaves the pages after it alone.
pub fn page_numbers(leaves: [Leaf], choices: Choices) -> List<PageNumber> {
  claim result.size == leaves.size
  claim if choices.first_page is some(given) and leaves.size > 0 { result[0] == given }
  claim every index, leaf in leaves {
    if leaf.mark is some(mark) and choices.first_page is none { result[index] == mark }
  }

  found = found_numbers(leaves)
    else List.filled_by(leaves.size, index => PageNumber { number: index + 1 })
  wanted = choices.first_page else return found
  first = found.first() else return found
  shifted = found.map(page => {
    if page.is_arabic == first.is_arabic { wanted.plus(page.number - first.number) } else { page }
  })

  // Marks stay as they are if the unmarked pages that open the reading still come before them.
  first_marked = leaves.find_where(leaf => leaf.mark is not none) else return shifted
  if first_marked == 0 or wanted > first or not choices.cutting.trusts_marks() { return shifted }
  shifted[..first_marked] + found[first_marked..]
}
