import json { Json }
import unicode
import ./negations { Seam, has_unspaced, matches }
import ./page_number { PageNumber }

// A footnote, which is all that "note" ever means in a name. `line` is the number of its first
// line, which tells it from every other.
pub data Note { line: Int, number: Int? }

Note is Json

pub type Role =
  | body           // What the author wrote, outside the footnotes.
  | note(Note)     // What the author wrote in one of them.
  | opening(Note)  // A note's number, or the rule above it. Neither is ever quoted.
  | skipped        // Part of a running header, a footer or a page number.
  | missing_pages  // A stand-in for pages that weren't pasted, which a quotation has to omit.

// The role of the words that can be quoted from `note`, or from the body if that's none.
pub fn role_in(note: Note?) -> Role {
  if note is some(given) { :note(given) } else { :body }
}

pub fn Role.footnote(self) -> Note? {
  if self is :note(note) | :opening(note) { note } else { none }
}

// Digits that could call a note, as in "rose.12". They end the piece at `at`, and `stem` is the
// rest of it. A call is approved once she has said whether to drop it.
pub data Call {
  key at: Int,
  stem: Text,
  digits: Text,
  number: Int,
  // Whether a note with that number opens on its page.
  is_noted: Bool,
  is_dropped: Bool,
  is_approved: Bool,
}

pub fn Call.is_waiting(self) -> Bool { (@is_dropped or @is_noted) and not @is_approved }

// A word of a reading with its punctuation, which is the least that can be kept or struck out.
pub data Word {
  // Where the word begins and ends among its reading's printed pieces. The two differ, and so may
  // the two pages, when it was broken at the end of a line.
  key at: Int,
  last: Int,
  first_page: PageNumber,
  last_page: PageNumber,
  // This lacks any call that's dropped.
  text: Text,
  calls: List<Call> = [],
  // This is false just after a dash, as for the second word of "true—not".
  has_space_before: Bool = true,
  opens_line: Bool = false,
  follows_blank_line: Bool = false,
  role: Role = :body,
  // The entries of a list of negations that this word would count as.
  terms: List<Text> = [],
  // It also counts as any entry that one of these splits.
  seams: List<Seam> = [],
  // Those of its pieces that are in notes which she hasn't approved, and so may be the body's.
  unapproved_pieces: List<Int> = [],
}

pub fn Word.is_among(self, listed: [Text]) -> Bool {
  claim result == any entry in listed {
    @terms.has(entry)
      or (has_unspaced(entry) and any term in @terms { term.contains(entry) })
      or any seam in @seams { seam.splits(entry) }
  }

  listed.any(
    entry => @terms.any(term => matches(term, entry)) or @seams.any(seam => seam.splits(entry))
  )
}

// The pieces between a broken word's halves have another role.
pub fn Word.has_piece(self, at: Int, role: Role) -> Bool { @role == role and @at <= at <= @last }

pub fn Word.bare(self) -> Str { without_punctuation(@text) }

pub fn without_punctuation(text: Str) -> Str {
  unicode.trim_where(text, c => not unicode.is_word_char(c))
}

pub fn has_word(text: Str) -> Bool { text.char_list().any(unicode.is_word_char) }
