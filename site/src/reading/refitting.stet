// When a reading's notes change, so do its sentences, and a clip may even move into or out of a
// note.
import ../rules/clip { Clip }
import ../rules/word { Word, role_in }
import ./breaks
import ./fitting { keep_whole }
import ./layout { Layout }
import ./reading { Choices }
import ./sentences { Refusal }
import ./sheets { note_lines }

// Whether the two sets of choices differ in their notes. An approval makes no difference.
pub fn do_notes_differ(text: Str, before: Choices, after: Choices) -> Bool {
  leaves = breaks.split(text, before.cutting)
  note_lines(leaves, before) != note_lines(leaves, after)
}

// A reading before and after a change.
pub type Change { pub readonly before: Layout, after: Layout }

pub fn Change.new(text: Str, before: Choices, after: Choices) -> Change {
  Change { before: Layout(text, before), after: Layout(text, after) }
}

// The clip with its trims and additions, and with any more of its sentences struck out. It's
// refused if its first and last kept words would be.
pub fn Change.refitted(self, saved: Clip) -> Clip {
  clip = fitting.fitted(@before, saved)
  covered = @before.words_between(clip.from, clip.to).filter(word => clip.covers(word))
  passage = covered.filter(word => word.role == role_in(clip.note))
  held = ends_of(covered.filter(word => word.role == role_in(clip.note) or word.role is :skipped))
  [first_held, .., last_held] = held else return clip

  // A piece that's now skipped has no role here, and doesn't settle which text the clip is from.
  roles = Map.of(@after.roles_between(first_held, last_held), found => found)
  kept = ends_of(passage.filter(word => clip.keeps(word))).filter(at => roles.has(at))
  note = if kept.is_empty() {
    roles[held.first_where(at => roles.has(at)) else return clip].footnote()
  } else {
    sentences.source_of(roles[kept[0]], roles[kept[kept.size - 1]])
  }

  own = held.filter(at => roles.get(at) == role_in(note))
  own_kept = kept.filter(at => roles[at] == role_in(note))
  if own_kept.is_empty() and not kept.is_empty() { fail Refusal.no_words }
  if own.is_empty() { return clip }

  words = @after.strand(note)
  chosen = words.span_of(if own_kept.is_empty() { own } else { own_kept })
  (from, to) = sentences.sentences_round(@after, words, words.span_of(own), chosen)
  var fitted = Clip { ..clip, from, to, note }

  // A skipped line at either end may yet be restored, and may have a warning.
  for at in held {
    if note == clip.note and not roles.has(at) {
      (fitted.from, fitted.to) = (min(fitted.from, at), max(fitted.to, at))
    }
  }

  fitted.leave_out(fitted.from, first_held - 1)
  fitted.leave_out(last_held + 1, fitted.to)

  // Words that turn up beside a cut of hers are part of that cut, but a skipped line stays as she
  // left it.
  skipped = Set.of(covered.filter(word => word.role is :skipped).map(word => word.at))
  for index, word in passage {
    if clip.keeps(word) { continue }
    first = if index > 0 { passage[index - 1].last + 1 } else { word.at }
    last = if index + 1 < passage.size { passage[index + 1].at - 1 } else { word.last }
    for at in first..=last {
      if not skipped.has(at) { fitted.struck.add(at) }
    }
  }

  for at in own_kept { keep_whole(edit fitted, words.word(words.index_of(at)), at) }

  fitted
}

// The words' first and last pieces, in order.
fn ends_of(words: [Word]) -> List<Int> { words.flat_map(word => [word.at, word.last]).sorted() }
