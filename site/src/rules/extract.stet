// An extract is what a clip comes to. All that the page shows or exports is read from one.
import ./clip { Clip }
import ./page_number { PageRange }
import ./quotation
import ./word { Call, Note, Word }

pub data Warning { key at: Int, word: Word, is_accepted: Bool }

// Only `Extract.new` can make one, and nothing can change it.
pub type Extract {
  pub readonly wording: Text,
  pub readonly kept: List<Word>,
  // This is none if every word has been struck out.
  pub readonly pages: PageRange?,
  pub readonly note: Note?,
  pub readonly warnings: List<Warning>,
  // Whether it goes from a preface to page 1 with no ellipsis, as only an older reading's can.
  pub readonly may_lack_pages: Bool,
}

// The claims use these in place of the clip's own methods, so that a slip in those is caught.
spec fn is_inside(word: Word, clip: Clip) -> Bool { clip.from <= word.last and word.at <= clip.to }

spec fn is_own(word: Word, clip: Clip) -> Bool {
  match word.role {
    :body => clip.note is none
    :note(note) => clip.note == note
    else => false
  }
}

spec fn is_kept(word: Word, clip: Clip) -> Bool {
  is_inside(word, clip) and is_own(word, clip) and not clip.struck.has(word.at)
}

// Only another text's word that she has approved is none of the clip's concern.
spec fn is_removed(word: Word, clip: Clip) -> Bool {
  is_inside(word, clip)
    and not is_kept(word, clip)
    and (is_own(word, clip)
      or word.role is :skipped | :missing_pages
      or any at in word.unapproved_pieces { clip.from <= at <= clip.to })
}

// No word but a skipped line's or another text's is dropped on the way to the wording, and the
// words that are shown there are the ones that are cited.
pub proof fn passage_is_whole(clip: Clip, words: [Word], word: Word) {
  claim clip.passage(words) == words.filter(
    other => is_inside(other, clip) and (is_own(other, clip) or other.role is :missing_pages)
  )
  claim (clip.token_for(word) is :kept(_)) == is_kept(word, clip)
}

// `words` are the reading's, or any stretch of them that includes the clip.
pub fn Extract.new(clip: Clip, words: [Word], negations: [Text]) -> Extract {
  // Every omission inside the quotation is an ellipsis, and every added word is in brackets.
  claim result.wording.bytes == quotation.honest_wording(clip.tokens(clip.passage(words)))

  // The cited pages run exactly from the first kept word to the last.
  claim result.kept == words.filter(word => is_kept(word, clip))
  claim result.pages?.first == result.kept.first()?.first_page
  claim result.pages?.last == result.kept.last()?.last_page

  // Its words are all the body's, or all from the one note that it names. So nobody is quoted as
  // saying a running header.
  claim every word in result.kept {
    if result.note is some(note) { word.role == :note(note) } else { word.role is :body }
  }

  // Removing a listed negation always raises a warning, and nothing else does.
  claim every word in words {
    if is_removed(word, clip) and word.is_among(negations) {
      result.warnings.any(warning => warning.word == word)
    }
  }

  claim every warning in result.warnings {
    is_removed(warning.word, clip) and warning.word.is_among(negations)
  }

  // No warning is dismissed unless she did it.
  claim every warning in result.warnings {
    not warning.is_accepted or clip.accepted.has(warning.word.at)
  }

  // An acceptance counts for just the wording that she gave it for, whatever has changed that.
  claim if clip.accepted_wording is some(judged) {
    every warning in result.warnings {
      warning.is_accepted == (clip.accepted.has(warning.word.at) and judged == result.wording)
    }
  }

  passage = clip.passage(words)
  wording = quotation.wording(clip.tokens(passage))
  kept = words.filter(word => clip.keeps(word))
  removed = words.filter(
    word => clip.answers_for(word) and not clip.keeps(word) and word.is_among(negations)
  )
  Extract {
    pages: quotation.cited_pages(kept),
    note: clip.note,
    warnings: removed.map(word => Warning {
      at: word.at,
      word,
      is_accepted: clip.accepts(word.at, wording),
    }),
    wording,
    kept,
    may_lack_pages: runs_on_from_preface(clip, passage),
  }
}

fn runs_on_from_preface(clip: Clip, passage: [Word]) -> Bool {
  for index, word in passage {
    if not clip.keeps(word) { continue }
    follows_kept = index > 0 and clip.keeps(passage[index - 1])
    from = if follows_kept { passage[index - 1].last_page } else { word.first_page }
    if not from.is_arabic and word.last_page.is_arabic { return true }
  }

  false
}

// The words that are outside a clip make no difference to it.
pub proof fn a_stretch_is_enough(clip: Clip, stretch: [Word], words: [Word], negations: [Text]) {
  require stretch.filter(word => clip.from <= word.last and word.at <= clip.to)
    == words.filter(word => clip.from <= word.last and word.at <= clip.to)
  claim Extract(clip, stretch, negations) == Extract(clip, words, negations)

  only_inside(clip, stretch, negations)
  only_inside(clip, words, negations)
}

proof fn only_inside(clip: Clip, words: [Word], negations: [Text]) {
  spec inside = words.filter(word => clip.from <= word.last and word.at <= clip.to)
  claim clip.passage(words) == clip.passage(inside)
  claim words.filter(word => clip.keeps(word)) == inside.filter(word => clip.keeps(word))
  claim words.filter(
    word => clip.answers_for(word) and not clip.keeps(word) and word.is_among(negations)
  )
    == inside.filter(
      word => clip.answers_for(word) and not clip.keeps(word) and word.is_among(negations)
    )

  if words.size > 0 { only_inside(clip, words[..words.size - 1], negations) }
}

// Whether someone who turns to the cited pages finds every quoted word there.
pub fn Extract.cites_every_word(self) -> Bool {
  claim result == every word in @kept {
    @pages is some(cited)
      and cited.first <= word.first_page
      and word.first_page <= word.last_page
      and word.last_page <= cited.last
  }

  pages = @pages else return @kept.is_empty()
  @kept.all(word => pages.first <= word.first_page <= word.last_page <= pages.last)
}

// The possible calls in its kept words, whether or not they're dropped.
pub fn Extract.calls(self) -> List<Call> { @kept.flat_map(word => word.calls) }

pub fn Extract.open_warnings(self) -> List<Warning> {
  @warnings.filter(warning => not warning.is_accepted)
}
