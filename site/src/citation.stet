// The reference that follows a quotation.
import json { Json }
import ./reading/reading { Reading }
import ./rules/extract { Extract }
import ./rules/page_number { PageRange }

pub table Style | label: Str {
  apa           | "APA"
  mla           | "MLA"
  chicago       | "Chicago author–date"
  harvard       | "Harvard"
}

Style is Json

// Gives "(Marsh, 1998, pp. 41–42)", or none if no word is kept.
pub fn cite(extract: Extract, reading: Reading, style: Style) -> Text? {
  source = source_of(reading, try extract.pages, style)
  notes = original_marks(extract).map(note => "; {note}").join("")
  "({source}{notes})"
}

fn source_of(reading: Reading, pages: PageRange, style: Style) -> Text {
  (author, year) = (reading.author, reading.year_label())
  match style {
    :apa => "{author}, {year}, {pages.reference()}"
    :mla => "{author} {pages.label()}"
    :chicago => "{author} {year}, {pages.label()}"
    :harvard => "{author} {year}, {pages.reference()}"
  }
}

// A reader takes every ellipsis and bracket to be the student's, unless they're told otherwise.
fn original_marks(extract: Extract) -> List<Text> {
  original = extract.kept.map(word => word.text).join(" ")
  var notes = List<Text>()
  if count_ellipses(original) > 0 {
    are_all = count_ellipses(extract.wording) == count_ellipses(original)
    notes.push(if are_all { "ellipsis in original" } else { "some ellipses in original" })
  }

  if count_brackets(original) > 0 {
    are_all = count_brackets(extract.wording) == count_brackets(original)
    notes.push(if are_all { "brackets in original" } else { "some brackets in original" })
  }

  notes
}

fn count_ellipses(text: Str) -> Int { text.count("…") + text.count("...") + text.count(". . .") }

fn count_brackets(text: Str) -> Int { text.count("[") + text.count("]") }
