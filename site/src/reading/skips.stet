// The text can't settle what's a header, so a skipped line is put to her for approval.
import unicode
import ../rules/page_number { PageNumber }
import ./reading { Choices }
import ./sheets { Line, Sheet }

// `line` is the line's number, and `at` the position of its first piece.
pub data Skip { key line: Int, at: Int, page: PageNumber, text: Text, is_approved: Bool }

// Whether `skips` has every skipped line, but those that are only their page's number. Each is
// approved just if she has said to skip it.
pub spec fn are_all_listed(skips: [Skip], sheets: [Sheet], choices: Choices) -> Bool {
  every sheet in sheets {
    every line in sheet.lines {
      if line.is_skipped
          and line.pieces.first() is some(piece)
          and sole_number(line.text) returns number {
        number == sheet.number or any skip in skips {
          skip.at == piece.at
            and skip.text == line.text
            and skip.is_approved == (choices.skipped_lines.get(line.number) == true)
        }
      }
    }
  }
}

pub fn skips_in(sheets: [Sheet], choices: Choices) -> List<Skip> {
  claim are_all_listed(result, sheets, choices)

  sheets.flat_map(sheet => sheet.lines.filter_map(line => skip_of(line, sheet.number, choices)))
}

fn skip_of(line: Line, page: PageNumber, choices: Choices) -> Skip? {
  if not line.is_skipped or sole_number(line.text) == page { return none }
  Skip {
    line: line.number,
    at: (try line.pieces.first()).at,
    page,
    text: line.text,
    is_approved: choices.skipped_lines.get(line.number) == true,
  }
}

// Reads "41" or "- 41 -", but not "§ 41" or "£41".
pub fn sole_number(line: Str) -> PageNumber? {
  PageNumber.read(unicode.trim_where(line, is_ornament))
}

fn is_ornament(c: Char) -> Bool {
  c is ' ' | '-' | '–' | '—' | '[' | ']' | '(' | ')' | '.' | '·' | '•' | '*' | '|' | '~'
}
