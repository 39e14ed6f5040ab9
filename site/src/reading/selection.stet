// A selection is widened to whole sentences, and what wasn't selected starts out struck. So
// beginning just after "It is not true that" is a trim like any other, and raises the same warning.
import ../rules/clip { Clip }
import ../rules/word { Note, Role, role_in }
import ./fitting { Pieces, with_sentences }
import ./layout { Layout }

// Why a selection can't be a quotation. Each reason finishes "It has …".
pub table Refusal | reason: Str {
  one_end         | "only one end in a footnote"
  two_notes       | "its ends in two footnotes"
  no_words        | "only a footnote’s number or rule"
}

// The note that a selection with these two ends is from, or none for the body.
pub fn note_selected(first: Role, last: Role) -> Note? {
  claim succeeds == (first.footnote() == last.footnote())
  claim if succeeds { result == first.footnote() }

  match (first.footnote(), last.footnote()) {
    (some(_), none) | (none, some(_)) => fail Refusal.one_end
    (start, end) => if start == end { start } else { fail Refusal.two_notes }
  }
}

// The clip for a selection from the piece `first` to the piece `last`, if that has any words.
pub fn clip_of(layout: Layout, first: Int, last: Int) -> Clip? {
  roles = layout.roles_between(first, last)
  note = note_selected((try roles.first()).1, (try roles.last()).1)
  role = role_in(note)
  own = roles.filter(((_, found)) => found == role).map(((at, _)) => at)
  if own.is_empty() { fail Refusal.no_words }
  selected = Clip { from: own[0], to: own[own.size - 1], note, is_by_pieces: true }
  var clip = with_sentences(layout, selected, Pieces { all: own, kept: own })

  // She passes over any other text that's between the halves of her first word, or of her last.
  words = layout.strand(note)
  (first_piece, last_piece) = words.bounds_of(words.span_of(own))
  for (at, found) in layout.roles_between(first_piece, last_piece) {
    if found != role { clip.struck.swap_remove(at) }
  }

  clip
}
