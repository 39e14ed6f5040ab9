// Mends a text's marks before it's added. Cutting the text another way would move saved clips.
import unicode
import ../rules/page_number { PageNumber }
import ./breaks { Row, form_feed }
import ./editions { Cutting }

type Kind = blank | prose | page_break | mark(PageNumber)

// A no-break space looks like any other, but "[p. 41]" isn't a mark if it has one.
pub fn with_plain_spaces(text: Str) -> Text {
  var plain = ""
  for c in text.chars {
    plain.push_char(if unicode.category(c) == :space_separator { ' ' } else { c })
  }

  plain
}

// Whether the first and last marks each come just after some text, and the last ends its page.
pub fn has_marks_at_foot(text: Str, cutting: Cutting) -> Bool {
  has_form_feeds = text.has(form_feed)
  rows = breaks.cut_rows(text, cutting)
    .map(row => kind_of(row, has_form_feeds))
    .filter(row => row != :blank)
  first = rows.find_where(row => row is :mark(_)) else return false
  last = rows.find_last_where(row => row is :mark(_)) else return false
  rows.get(first - 1) == Kind.prose
    and rows[last - 1] == :prose
    and rows.get(last + 1) != Kind.prose
}

// The text with each mark moved from the foot of its page to the top.
pub fn with_marks_raised(text: Str, cutting: Cutting) -> Text {
  has_form_feeds = text.has(form_feed)
  var raised = List<Row>(), previous: PageNumber? = none, after_mark = 0, after_break = 0
  for row in breaks.cut_rows(text, cutting) {
    kind = kind_of(row, has_form_feeds)
    :mark(number) = kind else {
      raised.push(row)
      if kind == :page_break { after_break = raised.size }
      continue
    }

    if previous?.plus(1) == number {
      mark_next_page(edit raised, after_mark, row, has_form_feeds)
    } else {
      raised.insert(max(after_mark, after_break), row)
    }

    (previous, after_mark) = (number, raised.size)
  }

  if previous is some(last) {
    mark_next_page(
      edit raised,
      after_mark,
      Row { text: "[p. {last.plus(1).label()}]" },
      has_form_feeds,
    )
  }

  text_of(raised)
}

// Each row gets a line of its own, but a mark that splits a word stays inside it.
fn text_of(rows: [Row]) -> Text {
  var lines = List<Text>()
  for row in rows {
    var line = row.text
    while row.continues_word and lines.pop() is some(previous) {
      number = breaks.numbered_mark(unicode.trim(previous)) else {
        line = previous + line
        break
      }

      line = "[p. {number.label()}]{line}"
    }

    lines.push(line)
  }

  lines.join("\n")
}

// Puts `mark` after any break that's at `from`. It replaces a rule, which would become the author's
// text between two consecutive marks.
fn mark_next_page(edit rows: List<Row>, from: Int, mark: Row, has_form_feeds: Bool) {
  at = from + (rows[from..].find_where(row => kind_of(row, has_form_feeds) != :blank) else 0)
  if kind_of(rows.get(at) else Row { text: "" }, has_form_feeds) != :page_break {
    rows.insert(from, mark)
  } else if has_form_feeds {
    rows.insert(at + 1, mark)
  } else {
    rows[at] = mark
  }
}

fn kind_of(row: Row, has_form_feeds: Bool) -> Kind {
  line = unicode.trim(row.text)
  is_rule = line == "---" or breaks.is_named_break(line)
  if row.text.has(form_feed) or (is_rule and not has_form_feeds) { return :page_break }
  if breaks.numbered_mark(line) is some(number) { return :mark(number) }
  if line.is_empty() { :blank } else { :prose }
}
