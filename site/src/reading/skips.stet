// The text can't settle what's a header, so a skipped line is put to her for approval.
import unicode
import ../rules/page_number { PageNumber }
import ./reading { Choices }
import ./sheets { Line, Sheet }

// `line` is the line's number, and `at` the position of its first piece.
pub data Skip { key line: Int, at: Int, page: PageNumber, text: Text, is_approved: Bool }

// Every skipped line, but those that are only their page's number.
pub fn skips_in(sheets: [Sheet], choices: Choices) -> List<Skip> {
  sheets.flat_map(sheet => sheet.lines.filter_map(line => skip_of(line, sheet.number, choices)))
}

fn skip_of(line: Line, page: PageNumber, choices: Choices) -> Skip? {
  if not line.is_skipped or sole_number(line.text) == page { return none }
  Skip {
    line: line.number,
    at: (try line.pieces.first()).at,
    page,
    text: line.text,
    is_approved: choices.skipped_lines.get(line.number) == true,
  }
}

// Reads "41" or "- 41 -", but not "§ 41" or "£41".
pub fn sole_number(line: Str) -> PageNumber? {
  PageNumber.read(unicode.trim_where(line, is_ornament))
}

fn is_ornament(c: Char) -> Bool {
  c is ' ' | '-' | '–' | '—' | '[' | ']' | '(' | ')' | '.' | '·' | '•' | '*' | '|' | '~'
}
