import json { Json }
import ../rules/page_number { PageNumber }
import ./breaks { Cutting }
import ./footnotes { Start }
import ./hyphens { Mend }

// What the student has said about a reading. Its text is kept apart and never changes, because
// clips and the choices here refer to places in it.
pub data Reading {
  key id: Text,
  author: Text,
  title: Text,
  year: Text = "",
  choices: Choices = Choices {},
}

// How readily something is passed over with no ellipsis. A reading keeps the one that it was added
// with, since another would reword its quotations.
pub type Caution =
  | trusting  // Older readings skip any outer line that has the page's number, or that repeats.
  | wary      // Later ones need a second sign, and don't run a preface on into page 1.
  | keen      // New ones also skip a line that has both signs, even if it reads like prose.

// Where she has overruled or approved what the page made of the text.
pub data Choices {
  // These defaults are for older readings. A new one starts from `Choices()`.
  cutting: Cutting = :eager,
  caution: Caution = :trusting,
  first_page: PageNumber? = none,
  // Her answers where a page prints a rival to its counted number, by the page's index.
  picked_pages: Map<Int, PageNumber> = Map(),
  // Whether a line is skipped, by its number. To approve a skip is to skip that line by hand.
  skipped_lines: Map<Int, Bool> = Map(),
  // These are by the position of the piece that has the hyphen.
  approved_mends: Map<Int, Mend> = Map(),
  // Whether footnotes are looked for on the pages that she has said nothing of.
  finds_notes: Bool = false,
  // These are by the page's index, so they outlast a renumbering.
  note_starts: Map<Int, Start> = Map(),
  // Whether a possible call is dropped, by its piece's position. To approve that is to drop it by
  // hand.
  dropped_calls: Map<Int, Bool> = Map(),
}

Reading is Json
Caution is Json
Choices is Json

pub fn Choices.new() -> Choices {
  Choices { cutting: :pairing, caution: :keen, finds_notes: true }
}

pub fn Reading.year_label(self) -> Text {
  if @year.is_empty() { "n.d." } else { @year }
}

// Gives "Marsh (1998), The Drowned Commons".
pub fn Reading.label(self) -> Text {
  name = "{@author} ({@year_label()})"
  if @title.is_empty() { name } else { "{name}, {@title}" }
}
