// Cuts pasted text into pages.
import unicode
import ../rules/page_number { PageNumber }
import ./editions { Cutting }
import ./inline_marks

// A line of the pasted text, or part of one. `continues_line` is true just after a mark that splits
// a line, and `continues_word` if it splits a word.
pub data Row { text: Text, continues_line: Bool = false, continues_word: Bool = false }

// `number` counts the lines of the whole reading, without blank ones or page breaks.
pub data Line {
  number: Int,
  text: Text,
  follows_blank: Bool,
  continues_line: Bool,
  continues_word: Bool,
}

// `mark` is the page number that the break before it gave, as "[p. 41]" does.
pub data Leaf { mark: PageNumber? = none, lines: List<Line> = [] }

pub const form_feed = '\u{c}'

// What a row of the text can put on a page.
spec type Item = mark(PageNumber) | line([u8])

// A row of hyphens or a "[Page break]" may be a break or the author's, so the claims leave it out.
spec fn line_items(line: Str) -> [Item] {
  if line.bytes.all(byte => byte == '-') or is_named_break(line) {
    []
  } else {
    [Item.line(line.bytes)]
  }
}

spec fn row_items(row: Row) -> [Item] {
  line = unicode.trim(row.text)
  if row.text.has(form_feed) { return [] }
  if numbered_mark(line) is some(mark) { [Item.mark(mark)] } else { line_items(line) }
}

spec fn leaf_items(leaf: Leaf) -> [Item] {
  lines = leaf.lines.flat_map(line => line_items(line.text))
  if leaf.mark is some(mark) { [Item.mark(mark)] + lines } else { lines }
}

spec fn are_consecutive(first: PageNumber?, second: PageNumber?) -> Bool {
  first is some(low)
    and second is some(high)
    and low.is_arabic == high.is_arabic
    and low.number + 1 == high.number
}

// No unmarked page comes between the marks of two consecutive ones.
spec fn has_no_page_too_many(leaves: [Leaf]) -> Bool {
  every later in 0..leaves.size {
    every earlier in 0..later - 1 {
      if are_consecutive(leaves[earlier].mark, leaves[later].mark) {
        any at in earlier + 1..later { leaves[at].mark is not none }
      }
    }
  }
}

// There's always at least one page. Two form feeds in a row make a blank one, which still counts.
pub fn split(text: Str, cutting: Cutting) -> List<Leaf> {
  claim result.size >= 1

  // The pages have the text's marks and lines, once and in order, but for marks at its very end.
  spec pasted = cut_rows(text, cutting).flat_map(row_items)
  spec paged = result.flat_map(leaf_items)
  claim paged.is_prefix_of(pasted)
    and every at in paged.size..pasted.size { pasted[at] is :mark(_) }

  // So a line between the marks of two consecutive pages is on the first.
  claim not cutting.trusts_marks() or has_no_page_too_many(result)

  // Where there are form feeds, a row of hyphens is more likely the rule above a footnote.
  rules_are_breaks = not text.has(form_feed)
  rows = cut_rows(text, cutting)
  beside_marks = if cutting.merges_rules_with_marks() {
    rows_beside_marks(rows, rules_are_breaks)
  } else {
    Set<Int>()
  }

  var leaves: List<Leaf> = [Leaf {}], line_count = 0, follows_blank = false, follows_break = false

  // Between the marks of two consecutive pages there's no room for another.
  var has_room = true

  // Since the last text, whether there's a form feed that has no mark, or a mark that has none.
  var has_lone_feed = false, has_lone_mark = false
  for index, row in rows {
    invariant leaves.size >= 1
    invariant leaves.flat_map(leaf_items) == rows[..index].flat_map(row_items)
    invariant not cutting.trusts_marks() or has_no_page_too_many(leaves)
    invariant not cutting.trusts_marks() or every earlier, leaf in leaves {
      if are_consecutive(leaf.mark, next_mark(rows[index..])) {
        (earlier == leaves.size - 1 and not has_room)
          or any at in earlier + 1..leaves.size { leaves[at].mark is not none }
      }
    }

    spec done = leaves
    line = unicode.trim(row.text)
    has_lines = not leaves[leaves.size - 1].lines.is_empty()
    if row.text.has(form_feed) {
      is_paired = has_lone_mark and cutting.pairs_feeds_with_marks()
      if line_count > 0 and has_room and not is_paired { leaves.push(Leaf {}) }
      (has_lone_feed, has_lone_mark) = (not is_paired, false)
    } else if numbered_mark(line) is some(mark) {
      if not has_lines and leaves[leaves.size - 1].mark is none { _ = leaves.pop() }
      prove leaves.flat_map(leaf_items) == done.flat_map(leaf_items)
      leaves.push(Leaf { mark })
      has_room = not cutting.trusts_marks() or first_mark(rows[index + 1..]) != mark.plus(1)
      (has_lone_feed, has_lone_mark) = (false, not has_lone_feed)
    } else if rules_are_breaks and is_named_break(line) {
      if has_lines and has_room { leaves.push(Leaf {}) }
      follows_break = true
    } else if rules_are_breaks and has_room and is_breaking_rule(line, cutting) {
      if has_lines { leaves.push(Leaf {}) }
    } else if line.is_empty() {
      follows_blank = true
    } else if not (line == "---" and beside_marks.has(index)) {
      // What touches a mark may be a "[Page break]", which is no word's first half. An older
      // reading goes on from the word before that, if there is one.
      has_first_half =
        line_count > 0 and not (follows_break and cutting.ends_words_at_named_breaks())
      leaves[leaves.size - 1].lines.push(Line {
        number: line_count,
        text: line,
        follows_blank,
        continues_line: row.continues_line,
        continues_word: row.continues_word and has_first_half,
      })

      line_count += 1
      (follows_blank, follows_break, has_lone_feed, has_lone_mark) = (false, false, false, false)
      spec last = leaves.size - 1
      prove leaf_items(leaves[last]) == leaf_items(done[last]) + line_items(line)
      prove leaves == done[..last] + [leaves[last]] and done == done[..last] + [done[last]]
      prove leaves.flat_map(leaf_items) == done.flat_map(leaf_items) + line_items(line)
    }

    prove leaves.flat_map(leaf_items) == done.flat_map(leaf_items) + row_items(row)
  }

  while leaves.size > 1 and leaves[leaves.size - 1].lines.is_empty() {
    invariant leaves.size >= 1 and (not cutting.trusts_marks() or has_no_page_too_many(leaves))
    invariant leaves.flat_map(leaf_items).is_prefix_of(pasted)
    invariant every at in leaves.flat_map(leaf_items).size..pasted.size { pasted[at] is :mark(_) }

    _ = leaves.pop()
  }

  leaves
}

// The text's lines, with each form feed as a line of its own.
pub fn rows_of(text: Str) -> List<Text> {
  plain = text.replace("\r\n", "\n").replace("\r", "\n").replace("\u{c}", "\n\u{c}\n")
  plain.lines().map(row => "{row}")
}

pub fn cut_rows(text: Str, cutting: Cutting) -> List<Row> {
  claim cutting.breaks_inside_lines or result.map(row => row.text) == rows_of(text)

  lines = rows_of(text)
  if cutting.breaks_inside_lines {
    return lines.flat_map(line => inline_marks.cut_at_marks(line))
  }

  lines.map(line => Row { text: line })
}

// The indexes of the rows that no text parts from a mark, before it or after.
fn rows_beside_marks(rows: [Row], rules_are_breaks: Bool) -> Set<Int> {
  var beside = Set<Int>(), after_text = 0, follows_mark = false
  for index, row in rows {
    line = unicode.trim(row.text)
    if numbered_mark(line) is not none {
      if not follows_mark {
        for earlier in after_text..index { beside.add(earlier) }
      }

      follows_mark = true
    } else if not (line.is_empty()
        or line == "---"
        or (rules_are_breaks and is_named_break(line))) {
      (after_text, follows_mark) = (index + 1, false)
    } else if follows_mark {
      beside.add(index)
    }
  }

  beside
}

// Reads a line such as "[p. 41]" or "--- Page 41 ---". Neither "[41]" nor "(p. 41)" counts, since
// those are how an author cites someone else.
pub fn numbered_mark(line: Str) -> PageNumber? {
  // No line of prose is taken for a mark.
  claim result is none or line.starts_with("--") or line.starts_with("==") or line.starts_with("[")

  is_ruled = line.starts_with("--") or line.starts_with("==")
  if not is_ruled and not (line.starts_with("[") and line.ends_with("]")) { return none }
  inside = undecorated(line)
  for prefix in ["page", "pg.", "pg", "p."] {
    if inside.strip_prefix(prefix) is some(rest) { return PageNumber.read(rest.trim()) }
  }

  if is_ruled { PageNumber.read(inside) } else { none }
}

spec fn next_mark(rows: [Row]) -> PageNumber? {
  row = try rows.first()
  if not row.text.has(form_feed) and numbered_mark(unicode.trim(row.text)) is some(mark) {
    return mark
  }

  next_mark(rows[1..])
}

fn first_mark(rows: [Row]) -> PageNumber? {
  claim result == next_mark(rows)

  for row in rows {
    if not row.text.has(form_feed) and numbered_mark(unicode.trim(row.text)) is some(mark) {
      return mark
    }
  }

  none
}

pub fn is_named_break(line: Str) -> Bool {
  claim not result or line.starts_with("---") or line.starts_with("[")

  (line.starts_with("---") or line.starts_with("[")) and undecorated(line) == "page break"
}

fn is_breaking_rule(line: Str, cutting: Cutting) -> Bool {
  claim not result or line.bytes.all(byte => byte == '-')
  claim not cutting.keeps_long_rules() or result == (line == "---")

  if cutting.keeps_long_rules() { return line == "---" }
  line.starts_with("---") and line.bytes.all(byte => byte == '-')
}

fn undecorated(line: Str) -> Text {
  unicode.trim_where(line, c => c is '-' | '=' | '[' | ']' | ' ').lower_ascii()
}
