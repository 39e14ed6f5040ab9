// A clip is a passage of a reading and what the student has done to it. It holds positions and none
// of the author's words, so those can only come from the reading.
import json { Json }
import ./quotation { Addition, Token }
import ./word { Note, Word, role_in }

// An addition that stands just before the piece at `before`.
pub data Insertion { key before: Int, words: Addition }

pub data Clip {
  // The passage's first and last pieces.
  from: Int,
  to: Int,
  // The footnote that it's from. It's none for the body.
  note: Note? = none,
  struck: Set<Int> = Set(),
  insertions: List<Insertion> = [],
  // The removed negations that she has looked at, and judged to be fair cuts.
  accepted: Set<Int> = Set(),
  // The wording that she judged them by. Older work has none until its reading next changes.
  accepted_wording: Text? = none,
  // Whether to keep any piece of a broken word is to keep the word. In older work only the first
  // piece counts, until she next trims it or its reading changes.
  is_by_pieces: Bool = false,
}

Insertion is Json
Clip is Json

pub type Edit =
  | strike(first: Int, last: Int)
  | restore(first: Int, last: Int)
  | insert(before: Int, words: Addition?)
  | accept(at: Int, is_accepted: Bool, wording: Text)

// Part of a word is enough, since a clip's first piece may later be joined to one that's before it.
pub fn Clip.covers(self, word: Word) -> Bool { @from <= word.last and word.at <= @to }

pub fn Clip.keeps(self, word: Word) -> Bool {
  @covers(word) and word.role == role_in(@note) and not @struck.has(word.at)
}

// Whether a negation in `word` is lost to the quotation if the word isn't kept. A footnote is a
// text of its own, but only once she has approved it.
pub fn Clip.answers_for(self, word: Word) -> Bool {
  @covers(word)
    and (word.role == role_in(@note)
      or word.role is :skipped | :missing_pages
      or word.unapproved_pieces.any(at => @from <= at <= @to))
}

pub fn Clip.apply(edit self, change: Edit) {
  // A trim or an addition takes back her acceptance of the warnings, which was for other words.
  claim change is :accept(_, _, _) or @accepted.is_empty()

  // Her answer is for one warning, and doesn't bring back those she gave for another wording.
  claim if change is :accept(at, is_accepted, wording) {
    @accepted_wording == wording and every other: Int {
      @accepted.has(other)
        == if other == at { is_accepted } else { (old self).accepts(other, wording) }
    }
  }

  // A trim strikes out or restores just the pieces that she picked.
  claim every at: Int {
    @struck.has(at) == match change {
      :strike(first, last) if first <= at <= last => true
      :restore(first, last) if first <= at <= last => false
      else => (old @struck).has(at)
    }
  }

  // An addition replaces the one at its place, and nothing else changes any.
  claim every insertion: Insertion {
    @insertions.has(insertion) == match change {
      :insert(before, words) if before == insertion.before => words == insertion.words
      else => (old @insertions).has(insertion)
    }
  }

  match change {
    :strike(first, last) => @set_struck(first, last, true)
    :restore(first, last) => @set_struck(first, last, false)
    :insert(before, words) => @set_insertion(before, words)
    :accept(at, is_accepted, wording) => {
      if @accepted_wording is some(judged) and judged != wording { @accepted.clear() }
      @accepted_wording = wording
      if is_accepted { @accepted.add(at) } else { @accepted.swap_remove(at) }
    }
  }
}

// Whether she has accepted the cut of the word at `at`, in a quotation that reads as `wording`.
pub fn Clip.accepts(self, at: Int, wording: Str) -> Bool {
  @accepted.has(at) and (@accepted_wording is none or @accepted_wording == wording)
}

// Strikes out the pieces from `first` to `last`, or restores them.
pub fn Clip.set_struck(edit self, first: Int, last: Int, is_struck: Bool) {
  for at in first..=last {
    if is_struck { @struck.add(at) } else { @struck.swap_remove(at) }
  }

  @accepted.clear()
}

// This isn't a trim of hers, so her acceptance of a warning stands while the wording does.
pub fn Clip.leave_out(edit self, first: Int, last: Int) {
  claim identical(self, Clip { ..old self, struck: @struck })
  claim every at: Int {
    @struck.has(at) == (first <= at <= last or (old @struck).has(at))
  }

  for at in first..=last { @struck.add(at) }
}

// Replaces whatever was inserted before the piece at `before`.
pub fn Clip.set_insertion(edit self, before: Int, words: Addition?) {
  @insertions.retain(insertion => insertion.before != before)
  if words is some(given) { @insertions.push(Insertion { before, words: given }) }
  @accepted.clear()
}

// The clip's words, without any running header or other text that interrupts them.
pub fn Clip.passage(self, words: [Word]) -> List<Word> {
  words.filter(
    word => @covers(word) and (word.role == role_in(@note) or word.role is :missing_pages)
  )
}

// What's inserted in the gap before `passage[gap]`, or after the last word. An insertion goes to
// the next word that there is, so it isn't lost if its own is later skipped or joined to another.
pub fn Clip.insertions_in(self, passage: [Word], gap: Int) -> List<Insertion> {
  require 0 <= gap <= passage.size

  here = @insertions.filter(insertion => {
    (gap == 0 or passage[gap - 1].at < insertion.before)
      and (gap == passage.size or insertion.before <= passage[gap].at)
  })

  by_place(here)
}

fn by_place(insertions: [Insertion]) -> List<Insertion> {
  claim is_permutation(result, insertions)
  claim every later in 0..result.size {
    every earlier in 0..later { result[earlier].before <= result[later].before }
  }

  insertions.sorted_by(insertion => insertion.before)
}

pub fn Clip.token_for(self, word: Word) -> Token {
  claim result == :kept(word) or result == :omitted(word)

  if @keeps(word) { :kept(word) } else { :omitted(word) }
}

spec fn without_additions(tokens: [Token]) -> [Token] {
  tokens.filter(token => token is not :added(_))
}

// How many of the passage's words come before an insertion.
spec fn words_before(insertion: Insertion, passage: [Word]) -> Int {
  passage.find_where(word => word.at >= insertion.before) else passage.size
}

pub fn Clip.tokens(self, passage: [Word]) -> List<Token> {
  // Each word of the passage is accounted for, once and in order, as either kept or omitted.
  claim without_additions(result) == passage.map(word => @token_for(word))

  // Each addition shows once, after just the words and the additions that come before its place.
  claim result.size == passage.size + @insertions.size
  claim every rank, insertion in by_place(@insertions) {
    result.get(words_before(insertion, passage) + rank) == Token.added(insertion.words)
  }

  ordered = by_place(@insertions)
  var tokens = List<Token>(), gap = 0, rank = 0
  while gap < passage.size or rank < ordered.size {
    invariant 0 <= gap <= passage.size and 0 <= rank <= ordered.size and tokens.size == gap + rank
    invariant without_additions(tokens) == passage[..gap].map(word => @token_for(word))
    invariant every later in rank..ordered.size {
      every earlier in 0..gap { passage[earlier].at < ordered[later].before }
    }

    invariant every earlier in 0..rank {
      tokens.get(words_before(ordered[earlier], passage) + earlier)
        == Token.added(ordered[earlier].words)
    }

    if gap == passage.size or (rank < ordered.size and ordered[rank].before <= passage[gap].at) {
      tokens.push(:added(ordered[rank].words))
      rank += 1
    } else {
      tokens.push(@token_for(passage[gap]))
      gap += 1
    }
  }

  tokens
}
