// A selection is widened to whole sentences, and what wasn't selected starts out struck. So
// beginning just after "It is not true that" is a trim like any other, and raises the same warning.
import unicode
import ../rules/clip { Clip }
import ../rules/word { Note, Role, Word, role_in }
import ./layout { Layout }
import ./prose { ends_sentence, is_like_title }

// Text that has no full stops, such as a poem, is widened by at most this many words each way.
const max_context = 120

// Why a selection can't be a quotation. Each reason finishes "It has …".
pub table Refusal | reason: Str {
  one_end         | "only one end in a footnote"
  two_notes       | "its ends in two footnotes"
  no_words        | "only a footnote’s number or rule"
}

// The note that a selection with these two ends is from, or none for the body.
pub fn source_of(first: Role, last: Role) -> Note? {
  claim succeeds == (first.footnote() == last.footnote())
  claim if succeeds { result == first.footnote() }

  match (first.footnote(), last.footnote()) {
    (some(_), none) | (none, some(_)) => fail Refusal.one_end
    (start, end) => if start == end { start } else { fail Refusal.two_notes }
  }
}

// The clip for a selection from the piece `first` to the piece `last`, if that has any words.
pub fn clip_of(layout: Layout, first: Int, last: Int) -> Clip? {
  roles = layout.roles_between(first, last)
  note = source_of((try roles.first()).1, (try roles.last()).1)
  role = role_in(note)
  if not roles.any(((_, found)) => found == role) { fail Refusal.no_words }
  words = words_of(layout, note)
  start = try words.find_where(word => word.role == role and word.last >= first)
  end = try words.find_last_where(word => word.role == role and word.at <= last)
  (from, to) = sentences_round(layout, words, (start, end), (start, end))
  var clip = Clip { from, to, note }
  clip.set_struck(clip.from, words[start].at - 1, true)
  clip.set_struck(words[end].last + 1, clip.to, true)
  clip
}

// The first and last pieces of the sentences that have the words in `span`. They reach only so far
// from the words in `chosen`. Both are indexes of a first word and a last.
pub fn sentences_round(
  layout: Layout,
  words: [Word],
  span: (Int, Int),
  chosen: (Int, Int),
) -> (Int, Int) {
  var from = span.0, to = span.1
  while from > max(0, chosen.0 - max_context) and not opens_sentence(words, from) { from -= 1 }

  while to < min(words.size - 1, chosen.1 + max_context) and not opens_sentence(words, to + 1) {
    to += 1
  }

  (words[from].at, with_trailing_notes(layout, words, to))
}

// The words of one note, or those of the body and its stand-ins for missing pages.
pub fn words_of(layout: Layout, note: Note?) -> List<Word> {
  role = role_in(note)
  layout.words.filter(word => word.role == role or (note is none and word.role is :missing_pages))
}

// The last piece of the word at `index`, or of the notes that come next if its sentence breaks off
// there. They may be the rest of it, as at the reading's end.
fn with_trailing_notes(layout: Layout, words: [Word], index: Int) -> Int {
  word = words[index]
  if word.role != :body or has_stop(word) { return word.last }
  block =
    layout.notes.get(layout.notes.partition_point(it => it.at <= word.last)) else return word.last
  if words.get(index + 1) is some(next) and next.at < block.at { word.last } else { block.last }
}

// Whether a sentence ends just before the word at `index`.
fn opens_sentence(words: [Word], index: Int) -> Bool {
  (word, next) = (words[index - 1], words[index])
  if word.role == :missing_pages or next.role == :missing_pages { return true }
  initial = next.text.char_list().first_where(unicode.is_word_char) else return false
  if unicode.is_lower(initial) { return false }
  has_stop(word) or (next.follows_blank_line and ends_in_heading(words[..index]))
}

// Her choice about a call doesn't move a sentence's end: "3.5" never is one, and "1790.⁵" always
// is.
fn has_stop(word: Word) -> Bool {
  call = word.calls.first_where(it => it.at == word.last) else return ends_sentence(word.text)
  stem = if call.is_dropped {
    word.text[..]
  } else {
    word.text[..word.text.size - call.digits.size]
  }

  ends_sentence(if call.digits[0].is_digit() { "{stem}{call.digits}" } else { "{stem}" })
}

// A double-spaced text has a blank line after every line, so one only counts after a heading.
fn ends_in_heading(before: [Word]) -> Bool {
  last = before[before.size - 1]
  near = before.last_items(max_context).filter(word => word.last_page == last.last_page)
  start = near.find_last_where(word => has_stop(word)).map(stop => stop + 1) else 0
  is_like_title(near[start..].map(word => word.text).join(" "))
}
