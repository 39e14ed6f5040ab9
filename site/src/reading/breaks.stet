// Cuts pasted text into pages.
import unicode
import ../rules/page_number { PageNumber }
import ./editions { Cutting }
import ./rows { Row, cut_rows, form_feed, is_as_it_reads, is_named_break, numbered_mark }

// A line before it's cut into pieces. `number` counts the lines of the whole reading, without blank
// ones or page breaks.
pub data PastedLine {
  number: Int,
  text: Text,
  follows_blank: Bool,
  continues_line: Bool,
  continues_word: Bool,
}

// A page before it's numbered. `mark` is the number that the break before it gave, as "[p. 41]"
// does.
pub data Leaf { mark: PageNumber? = none, lines: List<PastedLine> = [] }

// What a row of the text can put on a page.
spec type Item = mark(PageNumber) | line([u8])

// A row of hyphens or a "[Page break]" may be a break or the author's, so the claims leave it out.
spec fn line_items(line: Str) -> [Item] {
  if line.bytes.all(byte => byte == '-') or is_named_break(line) {
    []
  } else {
    [Item.line(line.bytes)]
  }
}

spec fn row_items(row: Row) -> [Item] {
  line = unicode.trim(row.text)
  if row.text.has(form_feed) { return [] }
  if numbered_mark(line) is some(mark) { [Item.mark(mark)] } else { line_items(line) }
}

spec fn leaf_items(leaf: Leaf) -> [Item] {
  lines = leaf.lines.flat_map(line => line_items(line.text))
  if leaf.mark is some(mark) { [Item.mark(mark)] + lines } else { lines }
}

spec fn are_consecutive(first: PageNumber?, second: PageNumber?) -> Bool {
  first is some(low)
    and second is some(high)
    and low.is_arabic == high.is_arabic
    and low.number + 1 == high.number
}

// No unmarked page comes between the marks of two consecutive ones.
spec fn has_no_page_too_many(leaves: [Leaf]) -> Bool {
  every later in 0..leaves.size {
    every earlier in 0..later - 1 {
      if are_consecutive(leaves[earlier].mark, leaves[later].mark) {
        any at in earlier + 1..later { leaves[at].mark is not none }
      }
    }
  }
}

// There's always at least one page. Two form feeds in a row make a blank one, which still counts.
pub fn split(text: Str, cutting: Cutting) -> List<Leaf> {
  claim result.size >= 1

  // The pages have the text's marks and lines, once and in order, but for marks at its very end.
  spec pasted = cut_rows(text, cutting).flat_map(row_items)
  spec paged = result.flat_map(leaf_items)
  claim paged.is_prefix_of(pasted)
    and every at in paged.size..pasted.size { pasted[at] is :mark(_) }

  // So a line between the marks of two consecutive pages is on the first.
  claim not cutting.trusts_marks() or has_no_page_too_many(result)

  rows = cut_rows(text, cutting)
  merged = rows_merged_with_marks(rows, cutting)
  var leaves: List<Leaf> = [Leaf {}], line_count = 0, after_line = 0

  // Between the marks of two consecutive pages there's no room for another.
  var has_room = true
  for index, row in rows {
    invariant leaves.size >= 1
    invariant leaves.flat_map(leaf_items) == rows[..index].flat_map(row_items)
    invariant not cutting.trusts_marks() or has_no_page_too_many(leaves)
    invariant not cutting.trusts_marks() or every earlier, leaf in leaves {
      if are_consecutive(leaf.mark, next_mark(rows[index..])) {
        (earlier == leaves.size - 1 and not has_room)
          or any at in earlier + 1..leaves.size { leaves[at].mark is not none }
      }
    }

    spec done = leaves
    has_lines = not leaves[leaves.size - 1].lines.is_empty()
    prove is_as_it_reads(row)
    match row.kind {
      :blank => {}
      :form_feed | :rule(_) if merged.has(index) => {}
      :form_feed => if line_count > 0 and has_room { leaves.push(Leaf {}) }
      :named_break => if has_lines and has_room { leaves.push(Leaf {}) }
      :rule(true) if has_room => if has_lines { leaves.push(Leaf {}) }
      :mark(mark) => {
        if not has_lines and leaves[leaves.size - 1].mark is none { _ = leaves.pop() }
        prove leaves.flat_map(leaf_items) == done.flat_map(leaf_items)
        leaves.push(Leaf { mark })
        has_room = not cutting.trusts_marks() or first_mark(rows[index + 1..]) != mark.plus(1)
      }
      :prose | :rule(_) => {
        last = leaves.size - 1
        leaves[last].lines.push(line_of(row, line_count, rows[after_line..index], cutting))
        (line_count, after_line) = (line_count + 1, index + 1)
        prove leaf_items(leaves[last]) == leaf_items(done[last]) + row_items(row)
        prove leaves == done[..last] + [leaves[last]] and done == done[..last] + [done[last]]
        prove leaves.flat_map(leaf_items) == done.flat_map(leaf_items) + row_items(row)
      }
    }

    prove leaves.flat_map(leaf_items) == done.flat_map(leaf_items) + row_items(row)
  }

  while leaves.size > 1 and leaves[leaves.size - 1].lines.is_empty() {
    invariant leaves.size >= 1 and (not cutting.trusts_marks() or has_no_page_too_many(leaves))
    invariant leaves.flat_map(leaf_items).is_prefix_of(pasted)
    invariant every at in leaves.flat_map(leaf_items).size..pasted.size { pasted[at] is :mark(_) }

    _ = leaves.pop()
  }

  leaves
}

// `gap` has the rows between this line and the one before.
fn line_of(row: Row, number: Int, gap: [Row], cutting: Cutting) -> PastedLine {
  // What touches a mark may be a "[Page break]", which is no word's first half. An older reading
  // goes on from the word before that, if there is one.
  is_parted = cutting.ends_words_at_named_breaks() and gap.any(other => other.kind is :named_break)
  PastedLine {
    number,
    text: unicode.trim(row.text),
    follows_blank: gap.any(other => other.kind is :blank),
    continues_line: row.continues_line,
    continues_word: row.continues_word and number > 0 and not is_parted,
  }
}

// The indexes of the rules and form feeds that are part of a mark's break.
fn rows_merged_with_marks(rows: [Row], cutting: Cutting) -> Set<Int> {
  var merged = Set<Int>()
  if cutting.merges_rules_with_marks() { merged.extend(rules_beside_marks(rows)) }
  if cutting.pairs_feeds_with_marks() { merged.extend(feeds_after_marks(rows)) }
  merged
}

// The rules that no prose parts from a mark, before it or after.
fn rules_beside_marks(rows: [Row]) -> List<Int> {
  var beside = List<Int>(), waiting = List<Int>(), follows_mark = false
  for index, row in rows {
    match row.kind {
      :prose => (waiting, follows_mark) = ([], false)
      :rule(_) => if follows_mark { beside.push(index) } else { waiting.push(index) }
      :mark(_) => {
        beside.extend(waiting)
        (waiting, follows_mark) = ([], true)
      }
      :blank | :form_feed | :named_break => {}
    }
  }

  beside
}

// Since the last prose, what has come without the other half of its break.
type Unpaired = nothing | feed | mark

// The first form feed after each mark that had none of its own before it.
fn feeds_after_marks(rows: [Row]) -> List<Int> {
  var feeds = List<Int>(), unpaired = Unpaired.nothing
  for index, row in rows {
    match (row.kind, unpaired) {
      (:form_feed, :mark) => {
        feeds.push(index)
        unpaired = :nothing
      }
      (:prose, _) | (:mark(_), :feed) => unpaired = :nothing
      (:form_feed, _) => unpaired = :feed
      (:mark(_), _) => unpaired = :mark
      (:blank | :named_break | :rule(_), _) => {}
    }
  }

  feeds
}

spec fn next_mark(rows: [Row]) -> PageNumber? {
  row = try rows.first()
  if not row.text.has(form_feed) and numbered_mark(unicode.trim(row.text)) is some(mark) {
    return mark
  }

  next_mark(rows[1..])
}

// This reads the rows' text and not their kinds, so that its claim needs no condition.
fn first_mark(rows: [Row]) -> PageNumber? {
  claim result == next_mark(rows)

  for row in rows {
    if not row.text.has(form_feed) and numbered_mark(unicode.trim(row.text)) is some(mark) {
      return mark
    }
  }

  none
}
