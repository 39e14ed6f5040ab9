// Cuts pasted text into pages.
import json { Json }
import unicode
import ../rules/page_number { PageNumber }

// `number` counts the lines of the whole reading, without blank ones or page breaks.
pub data Line { number: Int, text: Text, follows_blank: Bool }

// `mark` is the page number that the break before it gave, as "[p. 41]" does.
pub data Leaf { mark: PageNumber? = none, lines: List<Line> = [] }

// Clips refer to words by position, so a reading is always cut as it was when it was added. It's
// numbered as it was, too, since a new jump would change a quotation that runs across it.
pub type Cutting =
  | eager    // Older readings also break at longer rules, and between consecutive marks.
  | careful  // New readings are cut this way.

Cutting is Json

const form_feed = '\u{c}'

// There's always at least one page. Two form feeds in a row make a blank one, which still counts.
pub fn split(text: Str, cutting: Cutting) -> List<Leaf> {
  // Where there are form feeds, a row of hyphens is more likely the rule above a footnote.
  rules_are_breaks = not text.has(form_feed)
  rows = rows_of(text)
  var leaves: List<Leaf> = [Leaf {}], line_count = 0, follows_blank = false

  // Between the marks of two consecutive pages there's no room for another.
  var has_room = true
  for index, row in rows {
    line = unicode.trim(row)
    has_lines = not leaves[leaves.size - 1].lines.is_empty()
    if row.has(form_feed) {
      if line_count > 0 and has_room { leaves.push(Leaf {}) }
    } else if numbered_mark(line) is some(mark) {
      if not has_lines and leaves[leaves.size - 1].mark is none { _ = leaves.pop() }
      leaves.push(Leaf { mark })
      has_room = cutting == :eager or first_mark(rows[index + 1..]) != mark.plus(1)
    } else if rules_are_breaks and is_named_break(line) {
      if has_lines and has_room { leaves.push(Leaf {}) }
    } else if rules_are_breaks and has_room and is_breaking_rule(line, cutting) {
      if has_lines { leaves.push(Leaf {}) }
    } else if line.is_empty() {
      follows_blank = true
    } else {
      leaves[leaves.size - 1].lines.push(Line { number: line_count, text: line, follows_blank })
      line_count += 1
      follows_blank = false
    }
  }

  while leaves.size > 1 and leaves[leaves.size - 1].lines.is_empty() { _ = leaves.pop() }
  leaves
}

// The text's lines, with each form feed as a line of its own.
pub fn rows_of(text: Str) -> List<Text> {
  plain = text.replace("\r\n", "\n").replace("\r", "\n").replace("\u{c}", "\n\u{c}\n")
  plain.lines().map(row => "{row}")
}

// Reads a line such as "[p. 41]" or "--- Page 41 ---". Neither "[41]" nor "(p. 41)" counts, since
// those are how an author cites someone else.
fn numbered_mark(line: Str) -> PageNumber? {
  is_ruled = line.starts_with("--") or line.starts_with("==")
  if not is_ruled and not (line.starts_with("[") and line.ends_with("]")) { return none }
  inside = undecorated(line)
  for prefix in ["page", "pg.", "pg", "p."] {
    if inside.strip_prefix(prefix) is some(rest) { return PageNumber.read(rest.trim()) }
  }

  if is_ruled { PageNumber.read(inside) } else { none }
}

fn first_mark(rows: [Text]) -> PageNumber? {
  for row in rows {
    if numbered_mark(unicode.trim(row)) is some(mark) { return mark }
  }

  none
}

fn is_named_break(line: Str) -> Bool {
  (line.starts_with("---") or line.starts_with("[")) and undecorated(line) == "page break"
}

fn is_breaking_rule(line: Str, cutting: Cutting) -> Bool {
  match cutting {
    :eager => line.starts_with("---") and line.bytes.all(byte => byte == '-')
    :careful => line == "---"
  }
}

fn undecorated(line: Str) -> Text {
  unicode.trim_where(line, c => c is '-' | '=' | '[' | ']' | ' ').lower_ascii()
}
