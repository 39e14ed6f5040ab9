// Cuts pasted text into rows, and says what each of them is.
import unicode
import ../rules/page_number { PageNumber }
import ./editions { Cutting }
import ./inline_marks { Segment }

pub const form_feed = '\u{c}'

// A text that has form feeds needs no other breaks. There a "[Page break]" is prose, and a row of
// hyphens is more likely the rule above a footnote.
pub type RowKind =
  | blank
  | prose
  | mark(PageNumber)  // Such as "[p. 41]".
  | form_feed
  | named_break            // Such as "[Page break]".
  | rule(can_break: Bool)  // "---", or in the first edition any longer row of hyphens too.

// A line of the pasted text, or a segment of one that has marks inside it.
pub data Row {
  text: Text,
  kind: RowKind,
  continues_line: Bool = false,
  continues_word: Bool = false,
}

// Whether the row is of a kind that its text could be, whatever the reading's edition.
pub spec fn is_as_it_reads(row: Row) -> Bool {
  line = unicode.trim(row.text)
  if row.text.has(form_feed) { return row.kind is :form_feed }
  if numbered_mark(line) is some(mark) { return row.kind == :mark(mark) }
  match row.kind {
    :blank => line.is_empty()
    :prose => true
    :mark(_) | :form_feed => false
    :named_break => is_named_break(line)
    :rule(_) => line.bytes.all(byte => byte == '-')
  }
}

// The text's lines, with each form feed as a line of its own.
pub fn rows_of(text: Str) -> List<Text> {
  plain = text.replace("\r\n", "\n").replace("\r", "\n").replace("\u{c}", "\n\u{c}\n")
  plain.lines().map(row => "{row}")
}

pub fn cut_rows(text: Str, cutting: Cutting) -> List<Row> {
  claim cutting.breaks_inside_lines or result.map(row => row.text) == rows_of(text)
  claim every row in result { is_as_it_reads(row) }

  has_form_feeds = text.has(form_feed)
  lines = rows_of(text)
  if not cutting.breaks_inside_lines {
    return lines.map(line => Row { text: line, kind: kind_of(line, cutting, has_form_feeds) })
  }

  var rows = List<Row>()
  for line in lines {
    for segment in take inline_marks.cut_at_marks(line) {
      kind = kind_of(segment.text, cutting, has_form_feeds)
      Segment { text: part, continues_line, continues_word } = take segment
      rows.push(Row { text: part, kind, continues_line, continues_word })
    }
  }

  rows
}

fn kind_of(text: Str, cutting: Cutting, has_form_feeds: Bool) -> RowKind {
  line = unicode.trim(text)
  if text.has(form_feed) { return :form_feed }
  if numbered_mark(line) is some(mark) { return :mark(mark) }
  if not has_form_feeds and is_named_break(line) { return :named_break }
  if is_breaking_rule(line, cutting) { return :rule(not has_form_feeds) }
  if line.is_empty() { :blank } else { :prose }
}

// Reads a line such as "[p. 41]" or "--- Page 41 ---". Neither "[41]" nor "(p. 41)" counts, since
// those are how an author cites someone else.
pub fn numbered_mark(line: Str) -> PageNumber? {
  // No line of prose is taken for a mark.
  claim result is none or line.starts_with("--") or line.starts_with("==") or line.starts_with("[")

  is_ruled = line.starts_with("--") or line.starts_with("==")
  if not is_ruled and not (line.starts_with("[") and line.ends_with("]")) { return none }
  inside = undecorated(line)
  for prefix in ["page", "pg.", "pg", "p."] {
    if inside.strip_prefix(prefix) is some(rest) { return PageNumber.read(rest.trim()) }
  }

  if is_ruled { PageNumber.read(inside) } else { none }
}

pub fn is_named_break(line: Str) -> Bool {
  claim not result or line.starts_with("---") or line.starts_with("[")

  (line.starts_with("---") or line.starts_with("[")) and undecorated(line) == "page break"
}

fn is_breaking_rule(line: Str, cutting: Cutting) -> Bool {
  claim not result or line.bytes.all(byte => byte == '-')
  claim not cutting.keeps_long_rules() or result == (line == "---")

  if cutting.keeps_long_rules() { return line == "---" }
  line.starts_with("---") and line.bytes.all(byte => byte == '-')
}

fn undecorated(line: Str) -> Text {
  unicode.trim_where(line, c => c is '-' | '=' | '[' | ']' | ' ').lower_ascii()
}
