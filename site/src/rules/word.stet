import unicode
import ./page_number { PageNumber }

pub type Role =
  | body           // What the author wrote.
  | skipped        // Part of a running header, a footer or a page number.
  | missing_pages  // A stand-in for pages that weren't pasted, which a quotation has to omit.

// A word of a reading with its punctuation, which is the least that can be kept or struck out.
pub data Word {
  // Where the word begins and ends among its reading's printed pieces. The two differ, and so may
  // the two pages, when it was broken at the end of a line.
  key at: Int,
  last: Int,
  first_page: PageNumber,
  last_page: PageNumber,
  text: Text,
  // This is false just after a dash, as for the second word of "true—not".
  has_space_before: Bool = true,
  follows_blank_line: Bool = false,
  role: Role = :body,
  // The entries of a list of negations that this word would count as.
  terms: List<Text> = [],
}

pub fn Word.is_among(self, negations: [Text]) -> Bool {
  claim result == any term in @terms { negations.has(term) }

  @terms.any(term => negations.has(term))
}

pub fn Word.bare(self) -> Str { without_punctuation(@text) }

pub fn without_punctuation(text: Str) -> Str {
  unicode.trim_where(text, c => not unicode.is_word_char(c))
}

pub fn has_word(text: Str) -> Bool { text.char_list().any(unicode.is_word_char) }
