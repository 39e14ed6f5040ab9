// Finds running headers, footers and page numbers. It would rather miss one than take the author's
// own line for one, since a miss is plain to see in a quotation.
import unicode
import ../rules/page_number { PageNumber }
import ../rules/word { without_punctuation }
import ./breaks { Leaf, PastedLine }
import ./editions { Caution }
import ./numbering { edge_lines, letters_of }
import ./prose

const signs_of_a_notice: List<Text> = [
  "©", "copyright", "http", "www.", "doi:", "downloaded", "rights reserved",
]

// Returns the lines' numbers. `numbers` has each page's.
pub fn running_lines(leaves: [Leaf], numbers: [PageNumber], caution: Caution) -> Set<Int> {
  require numbers.size == leaves.size

  printed = numbering.printed_numbers(leaves)
  shown: List<List<PageNumber>> = List.filled_by(leaves.size, index => {
    found = printed[index] else numbers[index]
    if caution.heeds_cited_number() { [found, numbers[index]] } else { [found] }
  })

  sure = if caution.finds_prose_headers() { numbered_headers(leaves, numbers) } else { Set<Int>() }
  tops = leaves.map(leaf => leaf.lines.first_items(edge_lines).list())
  feet = leaves.map(leaf => leaf.lines.last_items(edge_lines).reversed())
  var running =
    along_edge(tops, shown, caution, sure).union(along_edge(feet, shown, caution, sure)).union(sure)

  // No header or footer shares a word with another page.
  for leaf in leaves {
    if leaf.lines.first() is some(line) and line.continues_word {
      for number in [line.number - 1, line.number] { running.swap_remove(number) }
    }
  }

  running
}

// The lines that have their page's number at either end, and otherwise repeat at the same edge of
// another page. However short a page is, its last line isn't at its top, nor its first at its foot.
fn numbered_headers(leaves: [Leaf], numbers: [PageNumber]) -> Set<Int> {
  tops = leaves.map(leaf => leaf.lines.first_items(edge_depth(leaf)).list())
  feet = leaves.map(leaf => leaf.lines.last_items(edge_depth(leaf)).list())
  numbered_along(tops, numbers).union(numbered_along(feet, numbers))
}

fn edge_depth(leaf: Leaf) -> Int { (leaf.lines.size - 1).clamp(1, edge_lines) }

fn numbered_along(edges: [List<PastedLine>], numbers: [PageNumber]) -> Set<Int> {
  var repeats = Map<Text, Int>(), numbered = List<(Int, Text)>()
  for index, lines in edges {
    var titles = Set.of(lines.map(line => plainly(line.text)))
    for line in lines {
      for title in titles_beside(numbers[index], line.text) {
        titles.add(title)
        numbered.push((line.number, title))
      }
    }

    for title in titles { repeats.get_or_insert(title, 0) += 1 }
  }

  Set.of(numbered.filter(((_, title)) => repeats[title] >= 2).map(((number, _)) => number))
}

// What's left of a line without `number`, for each end that has it.
fn titles_beside(number: PageNumber, line: Str) -> List<Text> {
  bare = without_punctuation(line)
  (first, after) = unicode.split_prefix_where(bare, unicode.is_word_char)
  (before, last) = unicode.split_suffix_where(bare, unicode.is_word_char)
  var titles = List<Text>()
  for (end, rest) in [(first, after), (last, before)] {
    if PageNumber.read(end) != number { continue }

    // "41." may end a sentence, so a number alone only repeats with the same punctuation.
    titles.push(if rest.is_empty() { line.replace(end, "#") } else { plainly(rest) })
  }

  titles
}

// Without capitals, punctuation or spaces.
fn plainly(text: Str) -> Text {
  Text.from_chars(unicode.fold_full(text).char_list().filter(unicode.is_word_char))
}

// `edges` has each page's lines from one edge inward. The first that isn't running ends the search.
// `shown` has the numbers that each page may print. The lines in `sure` are already found.
fn along_edge(
  edges: [List<PastedLine>],
  shown: [List<PageNumber>],
  caution: Caution,
  sure: Set<Int>,
) -> Set<Int> {
  var repeats = Map<Text, Int>()
  for lines in edges {
    for letters in Set.of(lines.map(letters_of)) { repeats.get_or_insert(letters, 0) += 1 }
  }

  var running = Set<Int>()
  for index, lines in edges {
    for line in lines {
      if sure.has(line.number) { continue }
      times = repeats[letters_of(line)]
      is_repeated = times >= 2 and could_be_header(line)
      has_number = numbering.numbers_in(line.text).any(number => shown[index].has(number))

      // One sign may be chance, as for "42 men were freed" on page 42, or "No!" on two pages.
      is_running = if not caution.needs_two_signs() {
        has_number or is_repeated
      } else if has_number {
        is_repeated or prose.is_like_title(line.text)
      } else {
        is_repeated and (times >= max(3, edges.size / 3) or not is_sentence(line))
      }

      if not is_running { break }
      running.add(line.number)
    }
  }

  running
}

// A repeated line that reads like prose may be a refrain, so it only counts if it's a publisher's.
fn could_be_header(line: PastedLine) -> Bool {
  if not numbering.is_like_prose(line.text) { return not letters_of(line).is_empty() }
  is_notice(line)
}

fn is_sentence(line: PastedLine) -> Bool {
  unicode.words(line.text) is [.., last] and prose.ends_sentence(last) and not is_notice(line)
}

fn is_notice(line: PastedLine) -> Bool {
  signs_of_a_notice.any(sign => line.text.lower_ascii().contains(sign))
}
