// A page's footnotes are put to her for approval all together.
import ../rules/page_number { PageNumber }
import ./sheets { Sheet }

// `at` and `last` are the notes' first and last pieces, and `line` and `text` are their first
// line's.
pub data NoteBlock {
  key page_index: Int,
  page: PageNumber,
  at: Int,
  last: Int,
  line: Int,
  text: Text,
  is_approved: Bool,
}

// Whether each piece of the notes that she hasn't approved is in a block that says so.
pub spec fn are_all_gathered(blocks: [NoteBlock], sheets: [Sheet]) -> Bool {
  every sheet in sheets {
    every line in sheet.lines {
      every piece in line.pieces {
        not line.is_in_unapproved_notes() or any block in blocks {
          block.page == sheet.number
            and block.at <= piece.at <= block.last
            and not block.is_approved
        }
      }
    }
  }
}

pub fn blocks_in(sheets: [Sheet]) -> List<NoteBlock> {
  claim are_all_gathered(result, sheets)

  var blocks = List<NoteBlock>()
  for index, sheet in sheets {
    if block_on(sheet, index) is some(block) { blocks.push(block) }
  }

  blocks
}

fn block_on(sheet: Sheet, page_index: Int) -> NoteBlock? {
  lines = sheet.lines.filter(line => line.footnote is not none)
  places = lines.flat_map(line => line.pieces.map(piece => piece.at))
  NoteBlock {
    page_index,
    page: sheet.number,
    at: try places.min(),
    last: try places.max(),
    line: lines[0].number,
    text: lines.first_where(line => line.footnote?.kind != :rule)?.text else lines[0].text,
    is_approved: not lines.any(line => line.is_in_unapproved_notes()),
  }
}
