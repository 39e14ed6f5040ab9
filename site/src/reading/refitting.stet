// Rewrites a saved clip when its reading's footnotes move.
//
// Other corrections only change a clip's words and sentences, which `fitted` works out at each
// read. Moving the notes changes what the saved clip means. It names the note that it's from, which
// may now be another or none. And it leaves the notes that it passes over unstruck, so lines that
// become the body would be kept even in the middle of a cut. Only the reading as it was can tell
// what she meant, so that's settled when the change is made.
import ../rules/clip { Clip }
import ../rules/word { Note, Role, Word, role_in }
import ./breaks
import ./fitting { Pieces, fitted, keep_whole, with_sentences }
import ./layout { Layout }
import ./reading { Choices }
import ./selection { Refusal, note_selected }
import ./sheets { note_lines }

// Whether the two sets of choices differ in their notes. An approval makes no difference.
pub fn do_notes_differ(text: Str, before: Choices, after: Choices) -> Bool {
  leaves = breaks.split(text, before.cutting)
  note_lines(leaves, before) != note_lines(leaves, after)
}

// The clip with its trims and additions, and with any more of its sentences struck out. It's
// refused if its first and last kept words would be.
pub fn refitted(saved: Clip, before: Layout, after: Layout) -> Clip {
  clip = fitted(before, saved)
  words = before.words_between(clip.from, clip.to).filter(word => clip.covers(word))
  pieces = pieces_in(clip, words)
  [from, .., to] = pieces.all else return clip

  // A piece that's now skipped has no role here, and doesn't settle which text the clip is from.
  roles = Map.of(after.roles_between(from, to), found => found)
  unskipped = only(pieces, at => roles.has(at))
  if unskipped.all.is_empty() { return clip }
  note = note_of(unskipped, roles)
  own = only(unskipped, at => roles[at] == role_in(note))
  if own.kept.is_empty() and not unskipped.kept.is_empty() { fail Refusal.no_words }
  if own.all.is_empty() { return clip }

  // A skipped line at either end may yet be restored, and may have a warning.
  skipped = pieces.all.filter(at => note == clip.note and not roles.has(at))

  // Its sentences may be new ones, so it takes them in even if every word is struck out.
  anchors = Pieces { all: own.all, kept: if own.kept.is_empty() { own.all } else { own.kept } }
  var moved = with_sentences(after, Clip { ..clip, from, to, note }, anchors, staying: skipped)
  extend_cuts(edit moved, clip, words)
  strand = after.strand(note)
  for at in own.kept { keep_whole(edit moved, strand.word(strand.index_of(at)), at) }
  moved
}

// The first and last pieces of each of the clip's own words, and the pieces of its skipped lines.
fn pieces_in(clip: Clip, words: [Word]) -> Pieces {
  Pieces {
    all: ends_of(words.filter(word => word.role == role_in(clip.note) or word.role is :skipped)),
    kept: ends_of(words.filter(word => clip.keeps(word))),
  }
}

fn ends_of(words: [Word]) -> List<Int> { words.flat_map(word => [word.at, word.last]).sorted() }

fn only(pieces: Pieces, is_wanted: fn(Int) -> Bool) -> Pieces {
  Pieces { all: pieces.all.filter(is_wanted), kept: pieces.kept.filter(is_wanted) }
}

// The note that a clip is now from. Its kept ends settle that, or its first piece if it keeps none.
fn note_of(pieces: Pieces, roles: Map<Int, Role>) -> Note? {
  first = pieces.kept.first() else return roles[pieces.all[0]].footnote()
  note_selected(roles[first], roles[pieces.kept[pieces.kept.size - 1]])
}

// Words that turn up beside a cut of hers are part of that cut, but a skipped line stays as she
// left it. `clip` and its `words` are from before the change.
fn extend_cuts(edit moved: Clip, clip: Clip, words: [Word]) {
  passage = words.filter(word => word.role == role_in(clip.note))
  skipped = Set.of(words.filter(word => word.role is :skipped).map(word => word.at))
  for index, word in passage {
    if clip.keeps(word) { continue }
    first = if index > 0 { passage[index - 1].last + 1 } else { word.at }
    last = if index + 1 < passage.size { passage[index + 1].at - 1 } else { word.last }
    for at in first..=last {
      if not skipped.has(at) { moved.struck.add(at) }
    }
  }
}
