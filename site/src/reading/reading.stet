import json { Json }
import ../rules/page_number { PageNumber }
import ./editions { Caution, Cutting }
import ./footnotes { Start }
import ./hyphens { Mend }

// What the student has said about a reading. Its text is kept apart and never changes, because
// clips and the choices here refer to places in it.
pub data Reading {
  key id: Text,
  author: Text,
  title: Text,
  year: Text = "",
  choices: Choices = Choices.oldest(),
}

// Where she has overruled or approved what the page made of the text. The defaults are for reading
// saved work that lacks a field, so make one with `Choices.newest`.
pub data Choices {
  // These two record the edition of the rules that the reading was added under.
  cutting: Cutting = :eager,
  caution: Caution = :trusting,
  first_page: PageNumber? = none,
  // Her answers where a page prints a rival to its counted number, by the page's index.
  picked_pages: Map<Int, PageNumber> = Map(),
  // Whether a line is skipped, by its number. To approve a skip is to skip that line by hand.
  skipped_lines: Map<Int, Bool> = Map(),
  // These are by the position of the piece that has the hyphen.
  approved_mends: Map<Int, Mend> = Map(),
  // Whether footnotes are looked for on the pages that she has said nothing of.
  finds_notes: Bool = false,
  // These are by the page's index, so they outlast a renumbering.
  note_starts: Map<Int, Start> = Map(),
  // Whether a possible call is dropped, by its piece's position. To approve that is to drop it by
  // hand.
  dropped_calls: Map<Int, Bool> = Map(),
}

Reading is Json
Choices is Json

// The choices of a reading that's added now, before she has made any but this one.
pub fn Choices.newest(breaks_inside_lines: Bool = false) -> Choices {
  Choices {
    cutting: Cutting.newest(breaks_inside_lines: breaks_inside_lines),
    caution: Caution.newest(),
    finds_notes: true,
  }
}

// What a reading of the first edition comes to, since it saved none of the fields added later.
pub fn Choices.oldest() -> Choices { Choices {} }

pub fn Reading.year_label(self) -> Text {
  if @year.is_empty() { "n.d." } else { @year }
}

// Gives "Marsh (1998), The Drowned Commons".
pub fn Reading.label(self) -> Text {
  name = "{@author} ({@year_label()})"
  if @title.is_empty() { name } else { "{name}, {@title}" }
}
