// Finds running headers, footers and page numbers. It would rather miss one than take the author's
// own line for one, since a miss is plain to see in a quotation.
import unicode
import ../rules/page_number { PageNumber }
import ./breaks { Leaf, Line }
import ./numbering { edge_lines, letters_of }
import ./prose
import ./reading { Caution }

const signs_of_a_notice: List<Text> = [
  "©", "copyright", "http", "www.", "doi:", "downloaded", "rights reserved",
]

// Returns the lines' numbers. `numbers` has each page's.
pub fn running_lines(leaves: [Leaf], numbers: [PageNumber], caution: Caution) -> Set<Int> {
  require numbers.size == leaves.size

  printed = numbering.printed_numbers(leaves)
  shown: List<List<PageNumber>> = List.filled_by(leaves.size, index => {
    found = printed[index] else numbers[index]
    if caution == :wary { [found, numbers[index]] } else { [found] }
  })

  tops = leaves.map(leaf => leaf.lines.first_items(edge_lines).list())
  feet = leaves.map(leaf => leaf.lines.last_items(edge_lines).reversed())
  along_edge(tops, shown, caution).union(along_edge(feet, shown, caution))
}

// `edges` has each page's lines from one edge inward. The first that isn't running ends the search.
// `shown` has the numbers that each page may print.
fn along_edge(edges: [List<Line>], shown: [List<PageNumber>], caution: Caution) -> Set<Int> {
  var repeats = Map<Text, Int>()
  for lines in edges {
    for letters in Set.of(lines.map(letters_of)) { repeats.get_or_insert(letters, 0) += 1 }
  }

  var running = Set<Int>()
  for index, lines in edges {
    for line in lines {
      times = repeats[letters_of(line)]
      is_repeated = times >= 2 and could_be_header(line)
      has_number = numbering.numbers_in(line.text).any(number => shown[index].has(number))

      // One sign may be chance, as for "42 men were freed" on page 42, or "No!" on two pages.
      is_running = match caution {
        :trusting => has_number or is_repeated
        :wary if has_number => is_repeated or prose.is_like_title(line.text)
        :wary => is_repeated and (times >= max(3, edges.size / 3) or not is_sentence(line))
      }

      if not is_running { break }
      running.add(line.number)
    }
  }

  running
}

// A repeated line that reads like prose may be a refrain, so it only counts if it's a publisher's.
fn could_be_header(line: Line) -> Bool {
  if not numbering.is_like_prose(line.text) { return not letters_of(line).is_empty() }
  is_notice(line)
}

fn is_sentence(line: Line) -> Bool {
  unicode.words(line.text) is [.., last] and prose.ends_sentence(last) and not is_notice(line)
}

fn is_notice(line: Line) -> Bool {
  signs_of_a_notice.any(sign => line.text.lower_ascii().contains(sign))
}
