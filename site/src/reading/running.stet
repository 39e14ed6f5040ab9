// Finds running headers, footers and page numbers. It would rather miss one than take the author's
// own line for one, since a miss is plain to see in a quotation.
import ../rules/page_number { PageNumber }
import ./breaks { Leaf, Line }
import ./numbering { edge_lines, letters_of }

const signs_of_a_notice: List<Text> = [
  "©", "copyright", "http", "www.", "doi:", "downloaded", "rights reserved",
]

// Returns the lines' numbers. `numbers` has each page's.
pub fn running_lines(leaves: [Leaf], numbers: [PageNumber]) -> Set<Int> {
  require numbers.size == leaves.size

  printed = numbering.printed_numbers(leaves)
  shown = List.filled_by(leaves.size, index => printed[index] else numbers[index])
  tops = leaves.map(leaf => leaf.lines.first_items(edge_lines).list())
  feet = leaves.map(leaf => leaf.lines.last_items(edge_lines).reversed())
  along_edge(tops, shown).union(along_edge(feet, shown))
}

// `edges` has each page's lines from one edge inward. The first that isn't running ends the search.
fn along_edge(edges: [List<Line>], numbers: [PageNumber]) -> Set<Int> {
  var repeats = Map<Text, Int>()
  for lines in edges {
    for letters in Set.of(lines.map(letters_of)) { repeats.get_or_insert(letters, 0) += 1 }
  }

  var running = Set<Int>()
  for index, lines in edges {
    for line in lines {
      is_repeated = repeats[letters_of(line)] >= 2 and could_be_header(line)
      if not is_repeated and not numbering.numbers_in(line.text).has(numbers[index]) { break }
      running.add(line.number)
    }
  }

  running
}

// A repeated line that reads like prose may be a refrain, so it only counts if it's a publisher's.
fn could_be_header(line: Line) -> Bool {
  if not numbering.is_like_prose(line.text) { return not letters_of(line).is_empty() }
  signs_of_a_notice.any(sign => line.text.lower_ascii().contains(sign))
}
