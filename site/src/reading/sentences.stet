// Finds where sentences begin and end.
import unicode
import ../rules/word { Word }
import ./layout { Layout, Strand }
import ./prose { Stop, stop_in }

// Text that has no full stops, such as a poem, is widened by at most this many words each way.
const max_context = 120

// The first and last pieces of the sentences that have the words in `span`. They reach only so far
// from the words in `kept`. Both are indexes of a first word and a last.
pub fn sentences_round(
  layout: Layout,
  words: Strand,
  span: (Int, Int),
  kept: (Int, Int),
) -> (Int, Int) {
  var from = span.0, to = span.1
  while from > max(0, kept.0 - max_context) and not opens_sentence(words, from) { from -= 1 }

  while to < min(words.size() - 1, kept.1 + max_context) and not opens_sentence(words, to + 1) {
    to += 1
  }

  (words.word(from).at, with_trailing_notes(layout, words, to))
}

// The last piece of the word at `index`, or of the notes that come next if its sentence breaks off
// there. They may be the rest of it, as at the reading's end.
fn with_trailing_notes(layout: Layout, words: Strand, index: Int) -> Int {
  word = words.word(index)
  if word.role != :body or stop_of(word) is not none { return word.last }
  block =
    layout.notes.get(layout.notes.partition_point(it => it.at <= word.last)) else return word.last
  if index + 1 < words.size() and words.word(index + 1).at < block.at {
    word.last
  } else {
    block.last
  }
}

// Whether a sentence ends just before the word at `index`.
fn opens_sentence(words: Strand, index: Int) -> Bool {
  word = words.word(index - 1)
  next = words.word(index)
  if word.role == :missing_pages or next.role == :missing_pages { return true }
  initial = initial_of(next) else return false
  if stops_before(word, next) { return true }

  // A double-spaced text has a blank line after every line, so one alone ends nothing.
  next.follows_blank_line
    and not unicode.is_lower(initial)
    and stop_of(word) is none
    and ends_heading(words, index - 1)
}

fn initial_of(word: Word) -> Char? { word.text.char_list().first_where(unicode.is_word_char) }

// Whether `word` has a stop that `next` can't go on from.
fn stops_before(word: Word, next: Word) -> Bool {
  initial = initial_of(next) else ' '
  not unicode.is_lower(initial) and match stop_of(word) {
    // No list has every abbreviation that's like "Sept. 1650".
    some(:full_stop) => not unicode.is_digit(initial)
    some(:question_or_cry) => true
    none => next.follows_blank_line and prose.has_foreign_stop(word.text)
  }
}

// Her choice about a call doesn't move a sentence's end: "3.5" never is one, and "1790.⁵" always
// is.
fn stop_of(word: Word) -> Stop? {
  call = word.calls.first_where(it => it.at == word.last) else return stop_in(word.text)
  stem = if call.is_dropped {
    word.text[..]
  } else {
    word.text[..word.text.size - call.digits.size]
  }

  stop_in(if call.digits[0].is_digit() { "{stem}{call.digits}" } else { "{stem}" })
}

// Whether the words up to `last` are in title case, from the start of a line that no sentence runs
// on into. One may, from pages that are missing.
fn ends_heading(words: Strand, last: Int) -> Bool {
  if prose.breaks_off(words.word(last).text) { return false }
  for index in reverse max(0, last + 1 - max_context)..last + 1 {
    word = words.word(index)
    if word.role == :missing_pages or not prose.suits_heading(word.text) { return false }
    if index == 0 or stops_before(words.word(index - 1), word) { return word.opens_line }
  }

  false
}
