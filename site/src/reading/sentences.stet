// A selection is widened to whole sentences, and what wasn't selected starts out struck. So
// beginning just after "It is not true that" is a trim like any other, and raises the same warning.
import unicode
import ../rules/clip { Clip }
import ../rules/word { Word }
import ./layout { Layout }
import ./prose { ends_sentence, is_like_title }

// Text that has no full stops, such as a poem, is widened by at most this many words each way.
const max_context = 120

// The clip for a selection from the piece `first` to the piece `last`, if that has any words.
pub fn clip_of(layout: Layout, first: Int, last: Int) -> Clip? {
  words = layout.words.filter(word => word.role is :body | :missing_pages)
  start = try words.find_where(word => word.role == :body and word.last >= first)
  end = try words.find_last_where(word => word.role == :body and word.at <= last)
  if end < start { return none }

  var from = start, to = end
  while from > max(0, start - max_context) and not opens_sentence(words, from) { from -= 1 }

  while to < min(words.size - 1, end + max_context) and not opens_sentence(words, to + 1) {
    to += 1
  }

  var clip = Clip { from: words[from].at, to: with_trailing_notes(layout, words, to) }
  clip.set_struck(clip.from, words[start].at - 1, true)
  clip.set_struck(words[end].last + 1, clip.to, true)
  clip
}

// The last piece of the word at `index`, or of the notes that come next if its sentence breaks off
// there. They may be the rest of it, as at the reading's end.
fn with_trailing_notes(layout: Layout, words: [Word], index: Int) -> Int {
  word = words[index]
  if ends_sentence(word.text) { return word.last }
  block =
    layout.notes.get(layout.notes.partition_point(it => it.at <= word.last)) else return word.last
  if words.get(index + 1) is some(next) and next.at < block.at { word.last } else { block.last }
}

// Whether a sentence ends just before the word at `index`.
fn opens_sentence(words: [Word], index: Int) -> Bool {
  (word, next) = (words[index - 1], words[index])
  if word.role == :missing_pages or next.role == :missing_pages { return true }
  initial = next.text.char_list().first_where(unicode.is_word_char) else return false
  if unicode.is_lower(initial) { return false }
  ends_sentence(word.text) or (next.follows_blank_line and ends_in_heading(words[..index]))
}

// A double-spaced text has a blank line after every line, so one only counts after a heading.
fn ends_in_heading(before: [Word]) -> Bool {
  last = before[before.size - 1]
  near = before.last_items(max_context).filter(word => word.last_page == last.last_page)
  start = near.find_last_where(word => ends_sentence(word.text)).map(stop => stop + 1) else 0
  is_like_title(near[start..].map(word => word.text).join(" "))
}
