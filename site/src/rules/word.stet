import ./page_number { PageNumber }

// A word of a reading with its punctuation, which is the least that can be kept or struck out.
pub data Word {
  // Where the word begins and ends among its reading's printed pieces. The two differ, and so may
  // the two pages, when it was broken at the end of a line.
  key at: Int,
  last: Int,
  first_page: PageNumber,
  last_page: PageNumber,
  text: Text,
  // This is false just after a dash, as for the second word of "true—not".
  has_space_before: Bool = true,
}
