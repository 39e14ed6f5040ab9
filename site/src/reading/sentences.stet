// A selection is widened to whole sentences, and what wasn't selected starts out struck. So
// beginning just after "It is not true that" is a trim like any other, and raises the same warning.
import unicode
import ../rules/clip { Clip }
import ../rules/word { Note, Role, Word, role_in }
import ./layout { Layout, Strand }
import ./prose { Stop, stop_in }

// Text that has no full stops, such as a poem, is widened by at most this many words each way.
const max_context = 120

// Why a selection can't be a quotation. Each reason finishes "It has …".
pub table Refusal | reason: Str {
  one_end         | "only one end in a footnote"
  two_notes       | "its ends in two footnotes"
  no_words        | "only a footnote’s number or rule"
}

// The note that a selection with these two ends is from, or none for the body.
pub fn source_of(first: Role, last: Role) -> Note? {
  claim succeeds == (first.footnote() == last.footnote())
  claim if succeeds { result == first.footnote() }

  match (first.footnote(), last.footnote()) {
    (some(_), none) | (none, some(_)) => fail Refusal.one_end
    (start, end) => if start == end { start } else { fail Refusal.two_notes }
  }
}

// The clip for a selection from the piece `first` to the piece `last`, if that has any words.
pub fn clip_of(layout: Layout, first: Int, last: Int) -> Clip? {
  roles = layout.roles_between(first, last)
  note = source_of((try roles.first()).1, (try roles.last()).1)
  role = role_in(note)
  own = roles.filter(((_, found)) => found == role).map(((at, _)) => at)
  if own.is_empty() { fail Refusal.no_words }
  words = layout.strand(note)
  span = words.span_of(own)
  (from, to) = sentences_round(layout, words, span, span)
  var clip = Clip { from, to, note, is_by_pieces: true }
  clip.leave_out(from, own[0] - 1)
  clip.leave_out(own[own.size - 1] + 1, to)

  // She passes over any other text that's between the halves of her first word, or of her last.
  for (at, found) in layout.roles_between(words.word(span.0).at, words.word(span.1).last) {
    if found != role { clip.struck.swap_remove(at) }
  }

  clip
}

// The first and last pieces of the sentences that have the words in `span`. They reach only so far
// from the words in `kept`. Both are indexes of a first word and a last.
pub fn sentences_round(
  layout: Layout,
  words: Strand,
  span: (Int, Int),
  kept: (Int, Int),
) -> (Int, Int) {
  var from = span.0, to = span.1
  while from > max(0, kept.0 - max_context) and not opens_sentence(words, from) { from -= 1 }

  while to < min(words.size() - 1, kept.1 + max_context) and not opens_sentence(words, to + 1) {
    to += 1
  }

  (words.word(from).at, with_trailing_notes(layout, words, to))
}

// The last piece of the word at `index`, or of the notes that come next if its sentence breaks off
// there. They may be the rest of it, as at the reading's end.
fn with_trailing_notes(layout: Layout, words: Strand, index: Int) -> Int {
  word = words.word(index)
  if word.role != :body or stop_of(word) is not none { return word.last }
  block =
    layout.notes.get(layout.notes.partition_point(it => it.at <= word.last)) else return word.last
  if index + 1 < words.size() and words.word(index + 1).at < block.at {
    word.last
  } else {
    block.last
  }
}

// Whether a sentence ends just before the word at `index`.
fn opens_sentence(words: Strand, index: Int) -> Bool {
  word = words.word(index - 1)
  next = words.word(index)
  if word.role == :missing_pages or next.role == :missing_pages { return true }
  initial = initial_of(next) else return false
  if stops_before(word, next) { return true }

  // A double-spaced text has a blank line after every line, so one alone ends nothing.
  next.follows_blank_line
    and not unicode.is_lower(initial)
    and stop_of(word) is none
    and ends_heading(words, index - 1)
}

fn initial_of(word: Word) -> Char? { word.text.char_list().first_where(unicode.is_word_char) }

// Whether `word` has a stop that `next` can't go on from.
fn stops_before(word: Word, next: Word) -> Bool {
  initial = initial_of(next) else ' '
  not unicode.is_lower(initial) and match stop_of(word) {
    // No list has every abbreviation that's like "Sept. 1650".
    some(:full_stop) => not unicode.is_digit(initial)
    some(:question_or_cry) => true
    none => next.follows_blank_line and prose.has_foreign_stop(word.text)
  }
}

// Her choice about a call doesn't move a sentence's end: "3.5" never is one, and "1790.⁵" always
// is.
fn stop_of(word: Word) -> Stop? {
  call = word.calls.first_where(it => it.at == word.last) else return stop_in(word.text)
  stem = if call.is_dropped {
    word.text[..]
  } else {
    word.text[..word.text.size - call.digits.size]
  }

  stop_in(if call.digits[0].is_digit() { "{stem}{call.digits}" } else { "{stem}" })
}

// Whether the words up to `last` are in title case, from the start of a line that no sentence runs
// on into. One may, from pages that are missing.
fn ends_heading(words: Strand, last: Int) -> Bool {
  if prose.breaks_off(words.word(last).text) { return false }
  for index in reverse max(0, last + 1 - max_context)..last + 1 {
    word = words.word(index)
    if word.role == :missing_pages or not prose.suits_heading(word.text) { return false }
    if index == 0 or stops_before(words.word(index - 1), word) { return word.opens_line }
  }

  false
}
