// Mends a text's marks before it's added. Cutting the text another way would move saved clips.
import unicode
import ../rules/page_number { PageNumber }
import ./editions { Cutting }
import ./rows { Row, cut_rows, numbered_mark }

// A no-break space looks like any other, but "[p. 41]" isn't a mark if it has one.
pub fn with_plain_spaces(text: Str) -> Text {
  var plain = ""
  for c in text.chars {
    plain.push_char(if unicode.category(c) == :space_separator { ' ' } else { c })
  }

  plain
}

// Whether the first and last marks each come just after some text, and the last ends its page.
pub fn has_marks_at_foot(text: Str, cutting: Cutting) -> Bool {
  rows = cut_rows(text, cutting).filter(row => row.kind != :blank)
  first = rows.find_where(row => row.kind is :mark(_)) else return false
  last = rows.find_last_where(row => row.kind is :mark(_)) else return false
  is_text_at(rows, first - 1) and is_text_at(rows, last - 1) and not is_text_at(rows, last + 1)
}

fn is_text_at(rows: [Row], index: Int) -> Bool {
  rows.get(index)?.kind is some(:prose | :rule(false))
}

// The text with each mark moved from the foot of its page to the top.
pub fn with_marks_raised(text: Str, cutting: Cutting) -> Text {
  var raised = List<Row>(), previous: PageNumber? = none, after_mark = 0, after_break = 0
  for row in cut_rows(text, cutting) {
    :mark(number) = row.kind else {
      raised.push(row)
      if row.kind is :form_feed | :named_break | :rule(true) { after_break = raised.size }
      continue
    }

    if previous?.plus(1) == number {
      mark_next_page(edit raised, after_mark, row)
    } else {
      raised.insert(max(after_mark, after_break), row)
    }

    (previous, after_mark) = (number, raised.size)
  }

  if previous?.plus(1) is some(next) {
    mark_next_page(edit raised, after_mark, Row { text: "[p. {next.label()}]", kind: :mark(next) })
  }

  text_of(raised)
}

// Each row gets a line of its own, but a mark that splits a word stays inside it.
fn text_of(rows: [Row]) -> Text {
  var lines = List<Text>()
  for row in rows {
    var line = row.text
    while row.continues_word and lines.pop() is some(previous) {
      number = numbered_mark(unicode.trim(previous)) else {
        line = previous + line
        break
      }

      line = "[p. {number.label()}]{line}"
    }

    lines.push(line)
  }

  lines.join("\n")
}

// Puts `mark` after any break that's at `from`. It replaces a rule, which would become the author's
// text between two consecutive marks.
fn mark_next_page(edit rows: List<Row>, from: Int, mark: Row) {
  at = from + (rows[from..].find_where(row => row.kind != :blank) else 0)
  match rows.get(at)?.kind {
    some(:form_feed) => rows.insert(at + 1, mark)
    some(:named_break | :rule(true)) => rows[at] = mark
    else => rows.insert(from, mark)
  }
}
