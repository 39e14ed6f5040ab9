// Rules that span several modules, from a reading's pages to the quotations that are clipped from
// it.
import ./entry { entry_of }
import ./notebook { Notebook, Quote }
import ./reading/joining { counts_as, is_in, is_made_of, parts_in }
import ./reading/layout { Layout }
import ./reading/reading { Choices }
import ./reading/sheets {
  Line, Part, Piece, Sheet, are_rising, heeds, heeds_call, know_their_notes, parts_of,
}
import ./reading/skips { sole_number }
import ./rules/clip { Clip }
import ./rules/extract { Extract }
import ./rules/negations { has_unspaced, terms_of }
import ./rules/page_number { PageNumber }
import ./rules/word { Call, Word, role_in }

// A clip's piece that's a listed negation is in a kept word or in one that has a warning, however
// the reading's lines are skipped and its words mended. In Chinese or Japanese, it need only hold
// one. That leaves out just approved notes that the clip isn't from, and the body if it's from a
// note.
pub proof fn no_negation_goes_unwarned(
  layout: Layout,
  clip: Clip,
  listed: [Text],
  part: Part,
  term: Text,
  negation: Text,
) {
  require parts_of(layout.sheets).has(part) and part.role is not :missing_pages
  require part.role == role_in(clip.note) or part.role is :skipped or part.is_unapproved
  require clip.from <= part.at <= clip.to
  require terms_of(part.text) returns _
  require terms_of(part.text).has(term) and listed.has(negation)
  require term == negation or (has_unspaced(negation) and term.contains(negation))
  claim if Extract(clip, layout.words, listed) returns extract {
    (any word in extract.kept { is_in(part, word) })
      or any warning in extract.warnings { is_in(part, warning.word) }
  }

  if layout.words.first_where(word => is_in(part, word)) is some(word) {
    prove counts_as(word, part)
    prove word.is_among(listed)
  }
}

// A quotation is marked with each skipped line that's inside it, unless she has said to skip that
// line or it's only its page's number.
pub proof fn no_skip_passes_unapproved(
  text: Str,
  choices: Choices,
  layout: Layout,
  quote: Quote,
  notebook: Notebook,
  sheet: Sheet,
  line: Line,
) {
  require Layout(text, choices) returns _ and identical(Layout(text, choices), layout)
  require layout.sheets.has(sheet) and sheet.lines.has(line) and line.is_skipped
  require choices.skipped_lines.get(line.number) != true
  require sole_number(line.text) returns _ and sole_number(line.text) != sheet.number
  claim if entry_of(quote, notebook, layout) returns some(entry)
      and entry.extract.kept.first() is some(first)
      and entry.extract.kept.last() is some(last)
      and line.pieces.first() is some(piece)
      and first.at < piece.at < last.last {
    entry.doubts().has("Skips “{line.text}”")
  }

  prove if line.pieces.first() is some(piece) {
    any skip in layout.skips {
      skip.at == piece.at and skip.text == line.text and not skip.is_approved
    }
  }
}

// A quotation is marked with each page's notes that have a piece between its ends, unless she has
// started those notes by hand, as approving them does.
pub proof fn no_notes_pass_unapproved(
  text: Str,
  choices: Choices,
  layout: Layout,
  quote: Quote,
  notebook: Notebook,
  index: Int,
  line: Line,
  piece: Piece,
) {
  require Layout(text, choices) returns _ and identical(Layout(text, choices), layout)
  require 0 <= index < layout.sheets.size and layout.sheets[index].lines.has(line)
  require line.pieces.has(piece) and line.role_of(piece) is :note(_) | :opening(_)
  require choices.note_starts.get(index) is not some(:line(_))
  claim if entry_of(quote, notebook, layout) returns some(entry)
      and entry.extract.kept.first() is some(first)
      and entry.extract.kept.last() is some(last)
      and first.at <= piece.at <= last.last {
    entry.doubts().has("Approve the notes on p. {layout.sheets[index].number.label()}")
  }

  prove any block in layout.notes {
    block.page == layout.sheets[index].number
      and block.at <= piece.at <= block.last
      and not block.is_approved
  }
}

// If a kept word lacks any of a printed piece, that's its call, and the quotation is marked with it
// unless she has said to drop it.
pub proof fn no_call_passes_unapproved(
  text: Str,
  choices: Choices,
  layout: Layout,
  quote: Quote,
  notebook: Notebook,
  index: Int,
  line: Line,
  piece: Piece,
  word: Word,
) {
  require Layout(text, choices) returns _ and identical(Layout(text, choices), layout)
  require 0 <= index < layout.sheets.size and layout.sheets[index].lines.has(line)
  require line.pieces.has(piece)
  require piece.quoted() != piece.text and choices.dropped_calls.get(piece.at) != true
  require word.role == line.role_of(piece) and word.at <= piece.at <= word.last
  claim if entry_of(quote, notebook, layout) returns some(entry) and entry.extract.kept.has(word) {
    piece.call is some(call)
      and call.stem.bytes + call.digits.bytes == piece.text.bytes
      and entry.doubts().has("Drops the call {call.number} after “{call.stem}”")
  }

  prove heeds(line, index, choices)
  prove heeds_call(piece, choices, true)

  part = line.part_of(piece, layout.sheets[index].number)
  prove layout.sheets[index].parts().has(part)
  prove parts_of(layout.sheets).has(part)
  prove if layout.words.has(word) { counts_as(word, part) }
}

// If a possible call has the number of a note that opens on its page, a quotation that keeps its
// word is marked with it until she has answered, whether or not it's dropped meanwhile.
pub proof fn no_noted_call_passes_unanswered(
  text: Str,
  choices: Choices,
  layout: Layout,
  quote: Quote,
  notebook: Notebook,
  sheet: Sheet,
  line: Line,
  piece: Piece,
  call: Call,
  word: Word,
) {
  require Layout(text, choices) returns _ and identical(Layout(text, choices), layout)
  require layout.sheets.has(sheet) and sheet.lines.has(line) and line.pieces.has(piece)
  require piece.call == call and choices.dropped_calls.get(piece.at) is none
  require any other in sheet.lines {
    other.footnote is some(found) and found.kind is :numbered and found.note.number == call.number
  }

  require word.role == line.role_of(piece) and word.at <= piece.at <= word.last
  claim if entry_of(quote, notebook, layout) returns some(entry) and entry.extract.kept.has(word) {
    entry.doubts().has("Drops the call {call.number} after “{call.stem}”")
      or entry.doubts().has("Keeps the possible call {call.number} in “{call.stem}{call.digits}”")
  }

  prove know_their_notes(sheet.lines)
  prove call.is_noted
  prove heeds_call(piece, choices, true)
  prove not call.is_approved

  part = line.part_of(piece, sheet.number)
  prove sheet.parts().has(part)
  prove parts_of(layout.sheets).has(part)
  prove if layout.words.has(word) { counts_as(word, part) }
}

// Each piece of a quotation is from the body, or else each is from the one note that's cited.
pub proof fn no_quotation_mixes_texts(layout: Layout, clip: Clip, listed: [Text]) {
  claim if Extract(clip, layout.words, listed) returns extract {
    every word in extract.kept {
      is_made_of(word, parts_in(word, parts_of(layout.sheets)))
        and every part in parts_in(word, parts_of(layout.sheets)) {
          if extract.note is some(note) { part.role == :note(note) } else { part.role is :body }
        }
    }
  }
}

// A reading that was saved before footnotes were found has no notes and loses no call, until she
// says something of them.
pub proof fn a_saved_reading_is_left_alone(text: Str, choices: Choices) {
  require not choices.finds_notes
    and choices.note_starts.is_empty()
    and choices.dropped_calls.is_empty()
  claim if Layout(text, choices) returns layout {
    every sheet in layout.sheets {
      every line in sheet.lines {
        line.footnote is none and every piece in line.pieces { piece.quoted() == piece.text }
      }
    }
  }
}

// A clip across a jump in the page numbers has an omission there, whatever she restores, and no
// word is mended over it.
pub proof fn a_jump_is_an_omission(layout: Layout, clip: Clip, sheet: Sheet) {
  require layout.sheets.has(sheet) and sheet.follows_gap and clip.from <= sheet.at <= clip.to
  claim any word in clip.passage(layout.words) {
    word.at == sheet.at and clip.token_for(word) is :omitted(_)
  }

  claim every word in layout.words { not (word.at < sheet.at < word.last) }

  stand_in = sheet.gap_parts()[0]
  prove parts_of(layout.sheets).has(stand_in)
}

spec fn never_go_back(sheets: [Sheet]) -> Bool {
  every later, sheet in sheets {
    every earlier in 0..later { sheets[earlier].number <= sheet.number }
  }
}

// If a reading's pages are in order, every quoted word is on the pages that are cited for it.
pub proof fn ordered_pages_are_cited_whole(layout: Layout, clip: Clip, listed: [Text]) {
  require never_go_back(layout.sheets)
  claim if Extract(clip, layout.words, listed) returns extract { extract.cites_every_word() }

  parts = parts_of(layout.sheets)
  parts_follow_their_sheets(layout.sheets)
  prove every first in parts {
    every second in parts { first.at > second.at or first.page <= second.page }
  }

  prove every word in layout.words {
    is_on(parts, word.at, word.first_page) and is_on(parts, word.last, word.last_page)
  } by {
    own = parts_in(word, parts)
    prove parts.has(own[0]) and parts.has(own[own.size - 1])
  }

  prove run_forward(layout.words)
  kept_words_run_forward(layout.words, clip)
}

spec fn is_on(parts: [Part], at: Int, page: PageNumber) -> Bool {
  any part in parts { part.at == at and part.page == page }
}

spec fn run_forward(words: [Word]) -> Bool {
  every later, word in words {
    word.first_page <= word.last_page and every earlier in 0..later {
      word.role != words[earlier].role or words[earlier].last_page <= word.first_page
    }
  }
}

proof fn kept_words_run_forward(words: [Word], clip: Clip) {
  require run_forward(words)
  claim run_forward(words.filter(word => clip.keeps(word)))
}

proof fn parts_follow_their_sheets(sheets: [Sheet]) {
  require never_go_back(sheets)

  spec parts = parts_of(sheets)
  claim every part in parts {
    sheets.size > 0 and part.page <= sheets[sheets.size - 1].number
  }

  claim every later, part in parts {
    every earlier in 0..later { parts[earlier].page <= part.page }
  }

  if sheets.last() is some(last) { parts_follow_their_sheets(sheets[..sheets.size - 1]) }
}
