// A reading as it was printed, in pages, lines and pieces.
import unicode
import ../rules/page_number { PageNumber }
import ./breaks
import ./numbering
import ./reading { Choices }
import ./rivals
import ./running

// A word or half of one. `at` depends on the text alone, so no choice can move it under a clip.
pub data Piece { key at: Int, text: Text, has_space_before: Bool }

pub data Line {
  key number: Int,
  text: Text,
  pieces: List<Piece>,
  follows_blank: Bool,
  can_be_skipped: Bool,
  is_skipped: Bool,
}

// `at` is a position of the page's own, for the stand-in that marks missing pages before it.
pub data Sheet { key at: Int, number: PageNumber, follows_gap: Bool, lines: List<Line> }

pub fn sheets_of(text: Str, choices: Choices) -> List<Sheet> {
  leaves = breaks.split(text, choices.cutting)
  numbers = rivals.questions_of(leaves, choices).map(question => question.number())
  found = running.running_lines(leaves, numbers)
  var sheets = List<Sheet>(), at = 0
  for index, leaf in leaves {
    follows_gap = index > 0 and not numbers[index].follows(numbers[index - 1])
    var sheet = Sheet { at, number: numbers[index], follows_gap, lines: [] }
    at += 1
    for row, line in leaf.lines {
      can_be_skipped = numbering.is_at_edge(row, leaf.lines.size)
      is_wanted_skipped = choices.skipped_lines.get(line.number) else found.has(line.number)
      pieces = pieces_of(line.text, at)
      at += pieces.size
      sheet.lines.push(Line {
        number: line.number,
        text: line.text,
        pieces,
        follows_blank: line.follows_blank,
        can_be_skipped,
        is_skipped: can_be_skipped and is_wanted_skipped,
      })
    }

    sheets.push(sheet)
  }

  sheets
}

fn pieces_of(line: Str, first_at: Int) -> List<Piece> {
  var pieces = List<Piece>()
  for run in unicode.words(line) {
    var rest = run
    while not rest.is_empty() {
      size = first_piece_size(rest)
      pieces.push(Piece {
        at: first_at + pieces.size,
        text: rest[..size],
        has_space_before: rest.size == run.size,
      })

      rest = rest[size..]
    }
  }

  pieces
}

// A piece ends after a dash that has words on both sides, so that either can be struck out alone.
fn first_piece_size(run: Str) -> Int {
  for dash in ["—", "--"] {
    (before, some(after)) = run.cut_text(dash) else continue
    if has_word(before) and has_word(after) { return before.size + dash.size }
  }

  run.size
}

fn has_word(text: Str) -> Bool { text.char_list().any(unicode.is_word_char) }
