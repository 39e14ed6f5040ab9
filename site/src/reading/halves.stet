// A word's halves aren't mended if they're on one line, or if a missed footnote comes between them.
// Each still has to count as the whole word, or a negation could be struck out in two harmless
// parts.
import unicode
import ../rules/negations { Seam, is_unspaced, terms_of }
import ./numbering { edge_lines }
import ./sheets { Line, Piece, Sheet }

// By a piece's position, what it counts as only with its other half.
pub fn joint_terms(sheets: [Sheet]) -> Map<Int, List<Text>> {
  var terms = Map<Int, List<Text>>()
  for index, sheet in sheets {
    overleaf = sheets.get(index + 1)?.lines else []
    for (head, tail) in pairs_on(sheet, overleaf) + pairs_at_mark(sheets[..index], sheet) {
      apart = terms_of(head.text) + terms_of(tail.text)
      joint = terms_of(head.text + tail.text).filter(term => not apart.has(term))
      for at in [head.at, tail.at] { terms.get_or_insert(at, []).extend(joint) }
    }
  }

  terms
}

// Each piece that ends in a hyphen, with each that could go on from it. That may be the start of
// the next page's text, unless a small letter comes first.
fn pairs_on(sheet: Sheet, overleaf: [Line]) -> List<(Piece, Piece)> {
  var pairs = List<(Piece, Piece)>()
  pieces = sheet.lines.flat_map(line => line.pieces)
  openers = sequels(overleaf).flat_map(line => line.pieces.first_items(1))
  for index, head in pieces {
    (_, hyphens) = unicode.split_suffix_where(head.text, negations.is_hyphen)
    if hyphens.is_empty() { continue }
    if pieces.get(index + 1) is some(next) {
      pairs.push((head, next))
      (small, _) = unicode.split_prefix_where(next.text, unicode.is_lower)
      if not small.is_empty() { continue }
    }

    for opener in openers { pairs.push((head, opener)) }
  }

  pairs
}

// The lines that could go on from the page before: the first of the body, or of the notes.
fn sequels(overleaf: [Line]) -> List<Line> {
  notes = overleaf.filter(line => line.footnote?.kind is some(:plain | :numbered))
  overleaf.first_items(edge_lines + 1) + notes.first_items(1)
}

// The halves of the word that a page's mark splits, if it splits one.
fn pairs_at_mark(earlier: [Sheet], sheet: Sheet) -> List<(Piece, Piece)> {
  line = sheet.lines.first() else return []
  if not line.continues_word { return [] }
  previous =
    earlier.last_where(other => not other.lines.is_empty()) else panic("a word has no first half")
  heads = previous.lines[previous.lines.size - 1].pieces
  [(heads[heads.size - 1], line.pieces[0])]
}

// By a piece's position, each place where it may run on into another line with no hyphen.
pub fn seams(sheets: [Sheet]) -> Map<Int, List<Seam>> {
  var found = Map<Int, List<Seam>>()
  for index, sheet in sheets {
    for (head, tail) in unspaced_pairs_on(sheet, sheets.get(index + 1)?.lines else []) {
      for at in [head.at, tail.at] { found.get_or_insert(at, []).push(Seam(head.text, tail.text)) }
    }
  }

  found
}

// A line may go on overleaf if what follows it could be a footer, or begins as a footnote would,
// or if she has started the notes there.
fn unspaced_pairs_on(sheet: Sheet, overleaf: [Line]) -> List<(Piece, Piece)> {
  var pairs = List<(Piece, Piece)>()
  for row, line in sheet.lines {
    if unicode.split_suffix_where(line.text, is_unspaced).1.is_empty() { continue }
    below = sheet.lines[row + 1..]
    var tails = unspaced_openers(below.first_items(1))
    if tails.is_empty()
        or below.size <= edge_lines
        or (line.footnote is none and below[0].footnote is not none) {
      tails += unspaced_openers(sequels(overleaf))
    }

    for tail in tails { pairs.push((line.pieces[line.pieces.size - 1], tail)) }
  }

  pairs
}

fn unspaced_openers(lines: [Line]) -> List<Piece> {
  openers = lines.flat_map(line => line.pieces.first_items(1))
  openers.filter(piece => negations.has_unspaced(piece.text.first_chars(1)))
}
