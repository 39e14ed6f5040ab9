// A quote with all that's needed to show it or export it.
import ./citation
import ./notebook { Notebook, Quote }
import ./reading/layout { Break, Layout }
import ./rules/extract { Extract }

pub data Entry {
  key id: Text,
  quote: Quote,
  extract: Extract,
  // This is none if every word has been struck out.
  citation: Text?,
  // The mended hyphens among the kept words.
  breaks: List<Break>,
}

// `layout` is that of the quote's reading.
pub fn entry_of(quote: Quote, notebook: Notebook, layout: Layout) -> Entry? {
  reading = try notebook.reading(quote.reading_id)
  clip = quote.clip
  extract = Extract(clip, layout.words_between(clip.from, clip.to), notebook.negations)
  breaks = layout.breaks.filter(found => {
    clip.from <= found.at <= clip.to and extract.kept.any(word => word.at <= found.at <= word.last)
  })

  Entry {
    id: quote.id,
    quote,
    citation: citation.cite(extract, reading, notebook.style),
    extract,
    breaks,
  }
}

pub fn Entry.cited(self) -> Text? { "“{@extract.wording}” {try @citation}" }

// What she has still to look at before this can go in a thesis.
pub fn Entry.doubts(self) -> List<Text> {
  removed = @extract.open_warnings().map(warning => "Removes “{warning.word.bare()}”")
  mended = @breaks.filter(found => not found.is_approved)
  removed + mended.map(found => "Approve “{found.spelled(found.mend)}”")
}
