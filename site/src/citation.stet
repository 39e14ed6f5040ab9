// The reference that follows a quotation.
import json { Json }
import ./reading/reading { Reading }
import ./rules/extract { Extract }
import ./rules/page_number {
  PageRange, completed, last_digits, digits_by_the_hundred, last_digits_read_back,
}
import ./rules/word { Note }

pub table Style | label: Str {
  apa           | "APA"
  mla           | "MLA"
  chicago       | "Chicago author–date"
  harvard       | "Harvard"
}

Style is Json

// How each style begins a reference, up to its pages.
spec fn opening(reading: Reading, style: Style, is_one_page: Bool) -> [u8] {
  year = if reading.year == "" { "n.d.".bytes } else { reading.year.bytes }
  unit = if is_one_page { "p. ".bytes } else { "pp. ".bytes }
  "(".bytes + reading.author.bytes + match style {
    :apa => ", ".bytes + year + ", ".bytes + unit
    :mla => " ".bytes
    :chicago => " ".bytes + year + ", ".bytes
    :harvard => " ".bytes + year + ", ".bytes + unit
  }
}

spec fn span(pages: PageRange, style: Style) -> [u8] {
  first = pages.first.label().bytes
  if pages.first == pages.last { first } else { first + "–".bytes + ending(pages, style) }
}

// How each style writes the last page of a range.
spec fn ending(pages: PageRange, style: Style) -> [u8] {
  (first, last) = (pages.first.number, pages.last.number)
  is_short = pages.first.is_arabic
    and pages.last.is_arabic
    and 100 <= first < last
    and (style is :mla or (style is :chicago and first % 100 != 0))
  if not is_short { return pages.last.label().bytes }
  if first / 100 != last / 100 { return last_digits(first, last, 2) }
  if style is :mla { zero_padded(last % 100, 2) } else { signed_decimal(last % 100) }
}

// In every style, the end of a range is read as its last page, and never as some other.
pub proof fn a_range_names_its_last_page(pages: PageRange, style: Style) {
  require pages.first.is_arabic and pages.last.is_arabic
  require 1 <= pages.first.number < pages.last.number
  claim completed(pages.first.label().bytes, ending(pages, style)) == pages.last.label().bytes

  last_digits_read_back(pages.first.number, pages.last.number, 1)
  last_digits_read_back(pages.first.number, pages.last.number, 2)
}

// How each style names a footnote, just after its pages.
spec fn naming(note: Note?, style: Style) -> [u8] {
  cited = note else return []
  name = match style {
    :apa => ", footnote".bytes
    :mla | :chicago => "n".bytes
    :harvard => ", n.".bytes
  }

  number = cited.number else return name
  name + (if style is :apa | :harvard { " ".bytes } else { "".bytes }) + signed_decimal(number)
}

// Gives "(Marsh, 1998, pp. 41–42)", or none if no word is kept.
pub fn cite(extract: Extract, reading: Reading, style: Style) -> Text? {
  claim (result is none) == (extract.pages is none)

  // It prints the extract's first and last pages and any footnote that it's from, and then nothing
  // but the remarks on the author's marks.
  claim if result is some(reference) and extract.pages is some(pages) {
    reference.bytes
      == opening(reading, style, pages.first == pages.last)
        + span(pages, style)
        + naming(extract.note, style)
        + remarks_on(extract).bytes
        + ")".bytes
  }

  source = author_and_pages(reading, try extract.pages, style)
  footnote = extract.note.map(note => name_of(note, style)) else ""
  "({source}{footnote}{remarks_on(extract)})"
}

fn name_of(note: Note, style: Style) -> Text {
  match (style, note.number) {
    (:apa, some(number)) => ", footnote {number}"
    (:apa, none) => ", footnote"
    (:mla | :chicago, some(number)) => "n{number}"
    (:mla | :chicago, none) => "n"
    (:harvard, some(number)) => ", n. {number}"
    (:harvard, none) => ", n."
  }
}

fn author_and_pages(reading: Reading, pages: PageRange, style: Style) -> Text {
  (author, year) = (reading.author, reading.year_label())
  match style {
    :apa => "{author}, {year}, {pages.reference()}"
    :mla => "{author} {mla_range(pages)}"
    :chicago => "{author} {year}, {chicago_range(pages)}"
    :harvard => "{author} {year}, {pages.reference()}"
  }
}

// Gives "241–42" and "103–04".
fn mla_range(pages: PageRange) -> Text {
  claim result.bytes == span(pages, :mla)

  proof digits_by_the_hundred(pages.first.number, pages.last.number)
  pages.shortened(2)
}

// Gives "241–42", but "103–4" and "300–301".
fn chicago_range(pages: PageRange) -> Text {
  claim result.bytes == span(pages, :chicago)

  proof digits_by_the_hundred(pages.first.number, pages.last.number)
  if pages.first.number % 100 == 0 { return pages.label() }
  pages.shortened(if pages.last.number % 100 < 10 { 1 } else { 2 })
}

// A reader takes every ellipsis and bracket to be the student's, unless they're told otherwise.
fn remarks_on(extract: Extract) -> Text {
  // A remark can't be read as part of the pages.
  claim result.is_empty() or result.starts_with("; ")

  original = extract.kept.map(word => word.text).join(" ")
  var remarks = ""
  if count_ellipses(original) > 0 {
    are_all = count_ellipses(extract.wording) == count_ellipses(original)
    remarks.add(if are_all { "; ellipsis in original" } else { "; some ellipses in original" })
  }

  if count_brackets(original) > 0 {
    are_all = count_brackets(extract.wording) == count_brackets(original)
    remarks.add(if are_all { "; brackets in original" } else { "; some brackets in original" })
  }

  remarks
}

fn count_ellipses(text: Str) -> Int { text.count("…") + text.count("...") + text.count(". . .") }

fn count_brackets(text: Str) -> Int { text.count("[") + text.count("]") }
