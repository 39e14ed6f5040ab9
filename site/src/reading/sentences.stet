// A selection is widened to whole sentences, and what wasn't selected starts out struck. So
// beginning just after "It is not true that" is a trim like any other, and raises the same warning.
import unicode
import ../rules/clip { Clip }
import ../rules/word { Word }
import ./layout { Layout }
import ./prose { ends_sentence }

// Text that has no full stops, such as a poem, is widened by at most this many words each way.
const max_context = 120

// The clip for a selection from the piece `first` to the piece `last`, if that has any words.
pub fn clip_of(layout: Layout, first: Int, last: Int) -> Clip? {
  words = layout.words.filter(word => word.role != :skipped)
  start = try words.find_where(word => word.role == :body and word.last >= first)
  end = try words.find_last_where(word => word.role == :body and word.at <= last)
  if end < start { return none }

  var from = start, to = end
  while from > max(0, start - max_context) and not are_parted(words[from - 1], words[from]) {
    from -= 1
  }

  while to < min(words.size - 1, end + max_context) and not are_parted(words[to], words[to + 1]) {
    to += 1
  }

  var clip = Clip { from: words[from].at, to: words[to].last }
  clip.set_struck(clip.from, words[start].at - 1, true)
  clip.set_struck(words[end].last + 1, clip.to, true)
  clip
}

// Whether a sentence ends between two words.
fn are_parted(word: Word, next: Word) -> Bool {
  if word.role == :missing_pages or next.role == :missing_pages { return true }
  initial = next.text.char_list().first_where(unicode.is_word_char) else return false
  not unicode.is_lower(initial) and (next.follows_blank_line or ends_sentence(word.text))
}
