// Cuts pasted text into pages.
import unicode
import ../rules/page_number { PageNumber }

// `number` counts the lines of the whole reading, without blank ones or page breaks.
pub data Line { number: Int, text: Text, follows_blank: Bool }

// `mark` is the page number that the break before it gave, as "[p. 41]" does.
pub data Leaf { mark: PageNumber? = none, lines: List<Line> = [] }

const form_feed = '\u{c}'

// There's always at least one page. Two form feeds in a row make a blank one, which still counts.
pub fn split(text: Str) -> List<Leaf> {
  // Where there are form feeds, a row of hyphens is more likely the rule above a footnote.
  rules_are_breaks = not text.has(form_feed)
  var leaves: List<Leaf> = [Leaf {}], line_count = 0, follows_blank = false
  for row in rows_of(text) {
    line = unicode.trim(row)
    has_lines = not leaves[leaves.size - 1].lines.is_empty()
    if row.has(form_feed) {
      if line_count > 0 { leaves.push(Leaf {}) }
    } else if numbered_mark(line) is some(mark) {
      if not has_lines and leaves[leaves.size - 1].mark is none { _ = leaves.pop() }
      leaves.push(Leaf { mark })
    } else if rules_are_breaks and is_plain_break(line) {
      if has_lines { leaves.push(Leaf {}) }
    } else if line.is_empty() {
      follows_blank = true
    } else {
      leaves[leaves.size - 1].lines.push(Line { number: line_count, text: line, follows_blank })
      line_count += 1
      follows_blank = false
    }
  }

  while leaves.size > 1 and leaves[leaves.size - 1].lines.is_empty() { _ = leaves.pop() }
  leaves
}

// The text's lines, with each form feed as a line of its own.
pub fn rows_of(text: Str) -> List<Text> {
  plain = text.replace("\r\n", "\n").replace("\r", "\n").replace("\u{c}", "\n\u{c}\n")
  plain.lines().map(row => "{row}")
}

// Reads a line such as "[p. 41]" or "--- Page 41 ---". Neither "[41]" nor "(p. 41)" counts, since
// those are how an author cites someone else.
fn numbered_mark(line: Str) -> PageNumber? {
  is_ruled = line.starts_with("--") or line.starts_with("==")
  if not is_ruled and not (line.starts_with("[") and line.ends_with("]")) { return none }
  inside = undecorated(line)
  for prefix in ["page", "pg.", "pg", "p."] {
    if inside.strip_prefix(prefix) is some(rest) { return PageNumber.read(rest.trim()) }
  }

  if is_ruled { PageNumber.read(inside) } else { none }
}

fn is_plain_break(line: Str) -> Bool {
  if not line.starts_with("---") and not line.starts_with("[") { return false }
  undecorated(line) == "page break" or line.bytes.all(byte => byte == '-')
}

fn undecorated(line: Str) -> Text {
  unicode.trim_where(line, c => c is '-' | '=' | '[' | ']' | ' ').lower_ascii()
}
