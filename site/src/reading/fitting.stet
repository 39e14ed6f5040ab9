// A saved clip says which pieces she kept. Its words and its sentences change with its reading, so
// they're worked out each time that it's read, and it doesn't matter when she made a correction.
import ../rules/clip { Clip, Edit }
import ../rules/word { Word, role_in }
import ./layout { Layout }
import ./sentences { sentences_round }

// Whether `clip` has all of the saved passage and her answers to its warnings, and keeps a word
// that isn't broken just if she kept it.
spec fn is_true_to(clip: Clip, saved: Clip, words: [Word]) -> Bool {
  clip.from <= saved.from
    and saved.to <= clip.to
    and clip.note == saved.note
    and identical(clip.accepted, saved.accepted)
    and clip.accepted_wording == saved.accepted_wording
    and every word in words { word.at < word.last or clip.keeps(word) == saved.keeps(word) }
}

// The clip with all of its sentences, and all of each word that she kept a piece of.
pub fn fitted(layout: Layout, saved: Clip) -> Clip {
  claim is_true_to(result, saved, layout.words)

  var clip = widened(layout, saved)
  for word in layout.words_between(clip.from, clip.to) {
    invariant is_true_to(clip, saved, layout.words)

    prove layout.words.has(word)
    prove every other in layout.words { other.at != word.at or other.last == word.last }
    if word.at < word.last and kept_piece(layout, clip, word) is some(at) {
      keep_whole(edit clip, word, at)
    }
  }

  clip
}

// She edits the passage that she sees, but a half that she didn't pick doesn't become hers by that.
pub fn apply(edit clip: Clip, change: Edit, layout: Layout) {
  clip = widened(layout, clip)
  if change is :insert(_, _) { clip.insertions = fitted(layout, clip).insertions }
  clip.apply(change)
}

// The saved clip with the rest of its sentences. A passage doesn't shrink when its sentence does.
fn widened(layout: Layout, take saved: Clip) -> Clip {
  claim is_true_to(result, saved, layout.words)

  clip = by_pieces(layout, saved)
  var own = Pieces { all: [], kept: [] }
  for word in layout.words_between(clip.from, clip.to) {
    if not clip.covers(word) or word.role != role_in(clip.note) { continue }
    own.all.push(word.at)
    if kept_piece(layout, clip, word) is not none { own.kept.push(word.at) }
  }

  if own.all.is_empty() { return clip }
  ends = [clip.from, clip.to]
  with_sentences(layout, clip, own, staying: ends)
}

// Pieces that stand for a clip's words, and for those of them that she keeps. Both are in order.
pub data Pieces { all: List<Int>, kept: List<Int> }

// Every clip gets its passage here, whether it's new, being read or following a change to the
// notes. The passage is the sentences that have the pieces in `own`, and reaches any in `staying`.
// Whatever is new to it is struck out. A clip that keeps nothing takes in no more than its words.
pub fn with_sentences(layout: Layout, take clip: Clip, own: Pieces, staying: [Int] = []) -> Clip {
  words = layout.strand(clip.note)
  span = words.span_of(own.all)
  (first, last) = if own.kept.is_empty() {
    words.bounds_of(span)
  } else {
    sentences_round(layout, words, span, words.span_of(own.kept))
  }

  from = min(first, staying.min() else first)
  to = max(last, staying.max() else last)
  clip.leave_out(from, clip.from - 1)
  clip.leave_out(clip.to + 1, to)
  Clip { ..clip, from, to }
}

// Gives an older clip's broken words the pieces that will keep them as they are in `layout`.
pub fn by_pieces(layout: Layout, take saved: Clip) -> Clip {
  claim result.is_by_pieces and is_true_to(result, saved, layout.words)
  claim every word in layout.words { result.keeps(word) == saved.keeps(word) }

  if saved.is_by_pieces { return saved }
  var clip = Clip { ..saved, is_by_pieces: true }
  for word in layout.words_between(saved.from, saved.to) {
    invariant clip.is_by_pieces and is_true_to(clip, saved, layout.words)
    invariant every other in layout.words { clip.keeps(other) == saved.keeps(other) }

    prove layout.words.has(word)
    prove every other in layout.words {
      other.role != word.role or other == word or other.last < word.at or word.last < other.at
    }

    if saved.keeps(word) {
      clip.from = min(clip.from, word.at)
    } else if saved.covers(word) and word.role == role_in(saved.note) {
      clip.leave_out(word.at, word.last)
    }
  }

  clip
}

// The first of a word's pieces that's in the passage, and isn't struck out.
fn kept_piece(layout: Layout, clip: Clip, word: Word) -> Int? {
  if word.role != role_in(clip.note) { return none }
  if clip.from <= word.at and clip.keeps(word) { return word.at }
  if word.at == word.last { return none }
  layout.roles_between(max(clip.from, word.at), min(clip.to, word.last))
    .first_where(((at, role)) => role == word.role and not clip.struck.has(at))?.0
}

// She kept the piece at `at`, so she keeps the word that it's now part of, after what she added
// there.
pub fn keep_whole(edit clip: Clip, word: Word, at: Int) {
  claim identical(clip, Clip { ..old clip, struck: clip.struck, insertions: clip.insertions })
  claim every other: Int {
    clip.struck.has(other) == (other != word.at and (old clip).struck.has(other))
  }

  if not clip.struck.has(word.at) { return }
  clip.struck.swap_remove(word.at)
  if clip.insertions.any(insertion => insertion.before == word.at) { return }
  for edit insertion in clip.insertions {
    if insertion.before == at { insertion.before = word.at }
  }
}
