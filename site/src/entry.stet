// A quote with all that's needed to show it or export it.
import ./citation
import ./notebook { Notebook, Quote }
import ./reading/fitting { fitted }
import ./reading/layout { MendedHyphen, Layout }
import ./reading/note_blocks { NoteBlock }
import ./reading/skips { Skip }
import ./rules/clip { Clip }
import ./rules/extract { Extract, a_stretch_is_enough }
import ./rules/word { Word }

pub data Entry {
  key id: Text,
  quote: Quote,
  // The quote's clip, as it's fitted to the reading now.
  clip: Clip,
  extract: Extract,
  // This is none if every word has been struck out.
  citation: Text?,
  // The mended hyphens among the kept words.
  mended_hyphens: List<MendedHyphen>,
  // The skipped lines between the start of the first kept word and the end of the last.
  skips: List<Skip>,
  // The pages' notes that it passes over, or comes from.
  notes: List<NoteBlock>,
}

// `layout` is that of the quote's reading.
pub fn entry_of(quote: Quote, notebook: Notebook, layout: Layout) -> Entry? {
  claim (result is none) == every reading in notebook.readings { reading.id != quote.reading_id }

  // The extract is that of the whole reading, though only a stretch of it is looked at.
  claim if result is some(entry) {
    identical(entry.quote, quote)
      and identical(entry.clip, fitted(layout, quote.clip))
      and if Extract(entry.clip, layout.words, notebook.negations) returns whole {
        entry.extract == whole
      }
  }

  // It's cited by its own pages and its own reading, in the style that she chose.
  claim if result is some(entry) {
    any reading in notebook.readings {
      reading.id == quote.reading_id
        and entry.citation == citation.cite(entry.extract, reading, notebook.style)
    }
  }

  // It has just the skipped lines that are inside it.
  claim if result is some(entry) {
    every skip in layout.skips {
      entry.skips.has(skip)
        == (entry.extract.kept.first() is some(first)
          and entry.extract.kept.last() is some(last)
          and first.at < skip.at < last.last)
    }
  }

  // It has just the notes that have a piece in that same stretch.
  claim if result is some(entry) {
    every block in layout.notes {
      entry.notes.has(block)
        == (entry.extract.kept.first() is some(first)
          and entry.extract.kept.last() is some(last)
          and first.at <= block.last
          and block.at <= last.last)
    }
  }

  reading = try notebook.reading(quote.reading_id)
  clip = fitted(layout, quote.clip)
  words = layout.words_between(clip.from, clip.to)
  proof a_stretch_is_enough(clip, words, layout.words, notebook.negations)
  extract = Extract(clip, words, notebook.negations)
  mended_hyphens = hyphens_among(layout.mended_hyphens, extract.kept)
  Entry {
    id: quote.id,
    quote,
    clip,
    citation: citation.cite(extract, reading, notebook.style),
    skips: skips_among(layout.skips, extract.kept),
    notes: note_blocks_among(layout.notes, extract.kept),
    extract,
    mended_hyphens,
  }
}

fn skips_among(skipped: [Skip], kept: [Word]) -> List<Skip> {
  first = kept.first() else return []
  last = kept[kept.size - 1]
  skipped.filter(skip => first.at < skip.at < last.last)
}

fn note_blocks_among(blocks: [NoteBlock], kept: [Word]) -> List<NoteBlock> {
  first = kept.first() else return []
  last = kept[kept.size - 1]
  blocks.filter(block => first.at <= block.last and block.at <= last.last)
}

fn hyphens_among(hyphens: [MendedHyphen], kept: [Word]) -> List<MendedHyphen> {
  claim result == hyphens.filter(
    found => kept.any(word => word.role == found.role and word.at <= found.at <= word.last)
  )

  // Most of a reading's hyphens are ruled out by these two, without a search of the words.
  from = kept.map(word => word.at).min() else return []
  to = kept.map(word => word.last).max() else return []
  hyphens.filter(
    found => from <= found.at <= to and kept.any(word => word.has_piece(found.at, found.role))
  )
}

pub fn Entry.cited(self) -> Text? {
  claim (result is none) == (@citation is none)
  claim if result is some(text) and @citation is some(reference) {
    text.bytes == "“".bytes + @extract.wording.bytes + "” ".bytes + reference.bytes
  }

  "“{@extract.wording}” {try @citation}"
}

// What she has still to look at before this can go in a thesis.
pub fn Entry.doubts(self) -> List<Text> {
  claim every warning in @extract.warnings {
    warning.is_accepted or result.has("Removes “{warning.word.bare()}”")
  }

  claim every skip in @skips { skip.is_approved or result.has("Skips “{skip.text}”") }
  claim every block in @notes {
    block.is_approved or result.has("Approve the notes on p. {block.page.label()}")
  }

  claim every word in @extract.kept {
    every call in word.calls {
      not call.is_dropped
        or call.is_approved
        or result.has("Drops the call {call.number} after “{call.stem}”")
    }
  }

  claim every word in @extract.kept {
    every call in word.calls {
      call.is_dropped
        or call.is_approved
        or not call.is_noted
        or result.has("Keeps the possible call {call.number} in “{call.stem}{call.digits}”")
    }
  }

  claim @extract.cites_every_word() or result.has("Pages out of order")
  claim not @extract.may_lack_pages or result.has("Pages may be missing")

  // A quotation is passed as checked just when nothing is waiting.
  claim result.is_empty()
    == (@extract.cites_every_word()
      and not @extract.may_lack_pages
      and (every warning in @extract.warnings { warning.is_accepted })
      and (every skip in @skips { skip.is_approved })
      and (every block in @notes { block.is_approved })
      and (every call in @extract.calls() {
        call.is_approved or not (call.is_dropped or call.is_noted)
      })
      and every found in @mended_hyphens { found.is_approved })

  var doubts = @extract.open_warnings().map(warning => "Removes “{warning.word.bare()}”")
  doubts += @skips.filter(skip => not skip.is_approved).map(skip => "Skips “{skip.text}”")
  doubts += @notes
    .filter(block => not block.is_approved)
    .map(block => "Approve the notes on p. {block.page.label()}")
  doubts += @extract.calls().filter(call => call.is_waiting()).map(call => if call.is_dropped {
    "Drops the call {call.number} after “{call.stem}”"
  } else {
    "Keeps the possible call {call.number} in “{call.stem}{call.digits}”"
  })

  mended = @mended_hyphens.filter(found => not found.is_approved)
  doubts += mended.map(found => "Approve “{found.spelled(found.mend)}”")
  if not @extract.cites_every_word() { doubts.push("Pages out of order") }
  if @extract.may_lack_pages { doubts.push("Pages may be missing") }
  doubts
}
