// The rules for cutting a text into pages and for skipping lines have had five editions. A reading
// keeps the edition that it was added under, since clips refer to words by position, and another
// would move or reword them. All that differs between the editions is named here, and each of these
// functions is true of a new reading. To change such a rule, add an edition and a function.
import json { Json }

// How a reading is cut and numbered. The names are saved, so they have to stay. Each stands for the
// edition that began it, and for her answer on whether the marks inside lines are page breaks.
pub table Cutting | edition: Int | breaks_inside_lines: Bool {
  eager           | 1            | false
  careful         | 2            | false
  merging         | 4            | false
  inline          | 4            | true
  pairing         | 5            | false
  pairing_inline  | 5            | true
}

// How readily something is passed over with no ellipsis. These names are saved too.
pub table Caution | edition: Int {
  trusting        | 1
  wary            | 3
  keen            | 4
}

Cutting is Json
Caution is Json

pub fn Cutting.newest(breaks_inside_lines: Bool = false) -> Cutting {
  if breaks_inside_lines { :pairing_inline } else { :pairing }
}

pub fn Caution.newest() -> Caution { :keen }

// Other files' claims rely on this column and on three of the functions, so a slip in them has to
// be caught here.
claim every cutting: Cutting {
  cutting.breaks_inside_lines == (cutting is :inline | :pairing_inline)
}

// A row of more than three hyphens is the author's text, and not a page break.
pub fn Cutting.keeps_long_rules(self) -> Bool {
  claim result == (self != :eager)

  @edition >= 2
}

// No break makes a page between the marks of two consecutive ones, and a first page that she gives
// shifts later marks only if it must.
pub fn Cutting.trusts_marks(self) -> Bool {
  claim result == (self != :eager)

  @edition >= 2
}

// A line needs two signs that it's a header. Before, it was enough to have the page's number or to
// repeat.
pub fn Caution.needs_two_signs(self) -> Bool { @edition >= 3 }

// A header may have the number that its page is cited by, even if the page prints another.
pub fn Caution.heeds_cited_number(self) -> Bool { @edition >= 3 }

// The step from a preface to page 1 is a jump, since the preface may go on.
pub fn Caution.jumps_after_preface(self) -> Bool {
  claim result == (self != :trusting)

  @edition >= 3
}

// A line that has both signs is skipped even if it reads like prose.
pub fn Caution.finds_prose_headers(self) -> Bool { @edition >= 4 }

// A "---" that no text parts from a mark is part of that mark's break.
pub fn Cutting.merges_rules_with_marks(self) -> Bool { @edition >= 4 }

// So is one form feed that comes after the mark.
pub fn Cutting.pairs_feeds_with_marks(self) -> Bool { @edition >= 5 }

// No word goes on over a "[Page break]" that touches a mark.
pub fn Cutting.ends_words_at_named_breaks(self) -> Bool { @edition >= 5 }
