// A reading as it was printed, in pages, lines and pieces.
import unicode
import ../rules/page_number { PageNumber }
import ../rules/word { Call, Note, Role, has_word }
import ./breaks { Leaf }
import ./calls
import ./editions { Caution }
import ./footnotes { NoteLineKind, NoteLine, is_as_said }
import ./numbering
import ./reading { Choices }
import ./rivals
import ./running

// A word or half of one. `at` depends on the text alone, so no choice can move it under a clip.
pub data Piece { key at: Int, text: Text, has_space_before: Bool, call: Call? = none }

pub fn Piece.quoted(self) -> Str {
  if @call is some(call) and call.is_dropped { call.stem } else { @text }
}

// A pasted line in pieces, with what it has been taken for.
pub data Line {
  key number: Int,
  text: Text,
  pieces: List<Piece>,
  follows_blank: Bool,
  continues_line: Bool,
  continues_word: Bool,
  can_be_skipped: Bool,
  is_skipped: Bool,
  footnote: NoteLine?,
}

// `at` is a position of the page's own, for the stand-in that marks missing pages before it.
pub data Sheet { key at: Int, number: PageNumber, follows_gap: Bool, lines: List<Line> }

// A piece with its page, or the stand-in for missing pages. Every word is made of these.
pub data Part {
  at: Int,
  page: PageNumber,
  text: Text,
  role: Role,
  call: Call? = none,
  is_unapproved: Bool = false,
}

pub fn Line.role_of(self, piece: Piece) -> Role {
  if @is_skipped { return :skipped }
  NoteLine { note, kind, .. } = @footnote else return :body
  is_number = kind is :numbered and piece.at == @pieces.first()?.at
  if is_number or kind is :rule { :opening(note) } else { :note(note) }
}

pub fn Line.is_in_unapproved_notes(self) -> Bool { @footnote?.is_approved == false }

pub spec fn Line.part_of(self, piece: Piece, page: PageNumber) -> Part {
  Part {
    at: piece.at,
    page,
    text: piece.quoted(),
    role: @role_of(piece),
    call: piece.call,
    is_unapproved: @is_in_unapproved_notes(),
  }
}

pub spec fn Line.parts(self, page: PageNumber) -> [Part] {
  @pieces.map(piece => @part_of(piece, page))
}

pub spec fn Sheet.gap_parts(self) -> [Part] {
  stand_in = Part { at: @at, page: @number, text: "missing pages", role: :missing_pages }
  if @follows_gap { [stand_in] } else { [] }
}

pub spec fn Sheet.parts(self) -> [Part] {
  @gap_parts() + @lines.flat_map(line => line.parts(@number))
}

pub spec fn parts_of(sheets: [Sheet]) -> [Part] { sheets.flat_map(sheet => sheet.parts()) }

pub spec fn are_rising(parts: [Part]) -> Bool {
  every later in 0..parts.size {
    every earlier in 0..later { parts[earlier].at < parts[later].at }
  }
}

spec fn rise_within(parts: [Part], from: Int, until: Int) -> Bool {
  from <= until and are_rising(parts) and every part in parts { from <= part.at < until }
}

// In an older reading, page 1 is taken to follow any page of a preface.
spec fn is_jump(from: PageNumber, to: PageNumber, caution: Caution) -> Bool {
  if from.is_arabic == to.is_arabic {
    to.number != from.number + 1
  } else {
    caution.jumps_after_preface() or from.is_arabic or to.number != 1
  }
}

// Whether the pieces spell what's between the line's spaces, with a space wherever it has any.
spec fn spell(pieces: [Piece], line: Str) -> Bool {
  if unicode.words(line) returns runs {
    pieces.flat_map(spaced) == runs.flat_map(run => " ".bytes + run.bytes)
  }
}

spec fn spaced(piece: Piece) -> [u8] {
  if piece.has_space_before { " ".bytes + piece.text.bytes } else { piece.text.bytes }
}

// Whether these are the leaf's first lines, with none skipped but the three at either edge.
spec fn begin_leaf(lines: [Line], leaf: Leaf) -> Bool {
  lines.size <= leaf.lines.size and every row, line in lines {
    line.text == leaf.lines[row].text
      and spell(line.pieces, line.text)
      and (not line.is_skipped or row < 3 or row >= leaf.lines.size - 3)
  }
}

spec fn fill_leaf(lines: [Line], leaf: Leaf) -> Bool {
  lines.size == leaf.lines.size and begin_leaf(lines, leaf)
}

// Whether a piece loses nothing but its call, and that only at her word or, for her to approve, on
// a page that `may_have_notes`.
pub spec fn heeds_call(piece: Piece, choices: Choices, may_have_notes: Bool) -> Bool {
  call = piece.call else return true
  call.stem.bytes + call.digits.bytes == piece.text.bytes
    and call.digits.char_count() <= 3
    and match choices.dropped_calls.get(piece.at) {
      some(drops) => call.is_approved and call.is_dropped == drops
      none => not call.is_approved and (may_have_notes or not call.is_dropped)
    }
}

// Whether the notes and calls of a line on the page at `index` are as she has said.
pub spec fn heeds(line: Line, index: Int, choices: Choices) -> Bool {
  said = choices.note_starts.get(index)
  may_have_notes = said is some(:line(_)) or (said is none and choices.finds_notes)
  (line.footnote is none
      or (line.footnote is some(found) and is_as_said(found, said, choices.finds_notes)))
    and every piece in line.pieces { heeds_call(piece, choices, may_have_notes) }
}

// Whether each possible call on a page knows of the note there that has its number.
pub spec fn know_their_notes(lines: [Line]) -> Bool {
  every opening in lines {
    if opening.footnote is some(found) and found.kind is :numbered {
      every line in lines {
        every piece in line.pieces {
          if piece.call is some(call) and found.note.number == call.number { call.is_noted }
        }
      }
    }
  }
}

pub fn sheets_of(text: Str, choices: Choices) -> List<Sheet> {
  // Each page has its own lines and its own number.
  spec pages = breaks.split(text, choices.cutting)
  claim result.size == pages.size and every index, sheet in result {
    fill_leaf(sheet.lines, pages[index])
      and sheet.number == rivals.questions_of(pages, choices)[index].number()
  }

  // Pages are missing just where the numbers jump.
  claim every index, sheet in result {
    sheet.follows_gap
      == (index > 0 and is_jump(result[index - 1].number, sheet.number, choices.caution))
  }

  // In a new reading, two pages run on only if no book could have another between them.
  claim not choices.caution.jumps_after_preface() or every index in 1..result.size {
    result[index].follows_gap
      or not any between: PageNumber { result[index - 1].number < between < result[index].number }
  }

  claim every index, sheet in result {
    every line in sheet.lines { heeds(line, index, choices) }
  }

  claim every sheet in result { know_their_notes(sheet.lines) }
  claim are_rising(parts_of(result))

  leaves = breaks.split(text, choices.cutting)
  numbers = rivals.questions_of(leaves, choices).map(question => question.number())
  margins = margins_of(leaves, numbers, choices)
  var sheets = List<Sheet>(), at = 0
  for index, leaf in leaves {
    invariant sheets.size == index and rise_within(parts_of(sheets), 0, at)

    follows_gap = jumps_to(index, numbers, choices.caution)
    var sheet = Sheet { at, number: numbers[index], follows_gap, lines: [] }
    at += 1
    sheet.lines = lines_of(leaf, margins[index], choices, edit at)
    sheets.push(sheet)
  }

  sheets
}

fn jumps_to(index: Int, numbers: [PageNumber], caution: Caution) -> Bool {
  index > 0
    and if caution.jumps_after_preface() {
      numbers[index] != numbers[index - 1].plus(1)
    } else {
      not numbers[index].follows(numbers[index - 1])
    }
}

// The lines of a page that aren't its body, by their numbers.
data Margins { skipped: Set<Int>, notes: Map<Int, NoteLine> }

spec fn are_as_said(margins: Margins, index: Int, choices: Choices) -> Bool {
  every _, line in margins.notes {
    is_as_said(line, choices.note_starts.get(index), choices.finds_notes)
  }
}

fn margins_of(leaves: [Leaf], numbers: [PageNumber], choices: Choices) -> List<Margins> {
  claim result.size == leaves.size
  claim every index, page in result { are_as_said(page, index, choices) }

  found = running.running_lines(leaves, numbers, choices.caution)
  var margins = List<Margins>(), carried: Note? = none
  for index, leaf in leaves {
    if jumps_to(index, numbers, choices.caution) { carried = none }
    skipped = skipped_on(leaf, choices, found)
    lines = leaf.lines.filter(line => not skipped.has(line.number))
    notes =
      footnotes.find_notes(lines, choices.note_starts.get(index), choices.finds_notes, carried)
    carried = notes.values().last()?.note
    margins.push(Margins { skipped, notes })
  }

  margins
}

// Each line that's in a note, whether or not it's approved. This is far quicker than `sheets_of`.
pub fn note_lines(leaves: [Leaf], choices: Choices) -> List<(Int, Note, NoteLineKind)> {
  if not choices.finds_notes and choices.note_starts.is_empty() { return [] }
  numbers = rivals.questions_of(leaves, choices).map(question => question.number())
  margins_of(leaves, numbers, choices)
    .flat_map(page => page.notes.map((number, line) => (number, line.note, line.kind)))
}

// The numbers of a page's skipped lines. `found` has those of the running lines.
fn skipped_on(leaf: Leaf, choices: Choices, found: Set<Int>) -> Set<Int> {
  outer = numbering.edges_of(leaf).map(line => line.number)
  Set.of(outer.filter(number => choices.skipped_lines.get(number) else found.has(number)))
}

// `at` is the next free position.
fn lines_of(leaf: Leaf, margins: Margins, choices: Choices, edit at: Int) -> List<Line> {
  claim fill_leaf(result, leaf) and know_their_notes(result)
  claim every index: Int {
    if are_as_said(margins, index, choices) {
      every line in result { heeds(line, index, choices) }
    }
  }

  claim every page: PageNumber {
    rise_within(result.flat_map(line => line.parts(page)), old at, at)
  }

  noted = margins.notes.values()
    .filter(line => line.kind is :numbered)
    .filter_map(line => line.note.number)
  var lines = List<Line>()
  for row, line in leaf.lines {
    invariant lines.size == row and begin_leaf(lines, leaf)
    invariant every done in lines {
      if done.footnote is some(found)
          and found.kind is :numbered
          and found.note.number is some(number) {
        noted.has(number)
      }
    }

    invariant every done in lines {
      every piece in done.pieces {
        if piece.call is some(call) { call.is_noted == noted.has(call.number) }
      }
    }

    can_be_skipped = numbering.is_at_edge(row, leaf.lines.size)
    next = Line {
      number: line.number,
      text: line.text,
      pieces: pieces_of(line.text, at, noted, choices),
      follows_blank: line.follows_blank,
      continues_line: line.continues_line,
      continues_word: line.continues_word,
      can_be_skipped,
      is_skipped: can_be_skipped and margins.skipped.has(line.number),
      footnote: margins.notes.get(line.number),
    }

    at += next.pieces.size
    lines.push(next)
  }

  lines
}

fn pieces_of(line: Str, first_at: Int, noted: [Int], choices: Choices) -> List<Piece> {
  claim spell(result, line)
  claim every piece in result { heeds_call(piece, choices, not noted.is_empty()) }
  claim every piece in result {
    if piece.call is some(call) { call.is_noted == noted.has(call.number) }
  }

  claim every index, piece in result { piece.at == first_at + index }

  var pieces = List<Piece>()
  runs = unicode.words(line)
  for run in runs {
    spec before = pieces.flat_map(spaced)
    var rest = run
    while not rest.is_empty() {
      invariant if rest.size == run.size {
        rest == run and pieces.flat_map(spaced) == before
      } else {
        pieces.flat_map(spaced) + rest.bytes == before + " ".bytes + run.bytes
      }

      size = first_piece_size(rest)
      at = first_at + pieces.size
      pieces.push(Piece {
        at,
        text: rest[..size],
        has_space_before: rest.size == run.size,
        call: calls.call_at(at, rest[..size], noted, choices.dropped_calls.get(at)),
      })

      rest = rest[size..]
    }
  }

  pieces
}

// A piece ends after a dash that has words on both sides, so that either can be struck out alone.
fn first_piece_size(run: Str) -> Int {
  claim run.is_empty() or result > 0

  for dash in ["—", "--"] {
    (before, some(after)) = run.cut_text(dash) else continue
    if has_word(before) and has_word(after) { return before.size + dash.size }
  }

  run.size
}
