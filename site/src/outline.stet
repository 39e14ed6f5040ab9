// Every quotation, grouped by chapter.
import ./entry { Entry, entry_of }
import ./notebook { Notebook, Quote }
import ./reading/layout { Layout }

pub data Section { key chapter_id: Text?, title: Text, entries: List<Entry> }

// The last section has the quotations that are in no chapter. `layouts` are by reading.
pub fn sections_of(notebook: Notebook, layouts: Map<Text, Layout>) -> List<Section> {
  claim result.size == notebook.chapters.size + 1
  claim every index, chapter in notebook.chapters { result[index].title == chapter.title }

  // Each section has its own group's quotes, and each of those is read from its own reading.
  claim every index, section in result {
    section.entries == entries_for(notebook.groups()[index], notebook, layouts)
  }

  var sections = List<Section>()
  for index, quotes in notebook.groups() {
    chapter = notebook.chapters.get(index)
    sections.push(Section {
      chapter_id: chapter?.id,
      title: chapter?.title else "Not in a chapter",
      entries: entries_for(quotes, notebook, layouts),
    })
  }

  sections
}

fn entries_for(quotes: [Quote], notebook: Notebook, layouts: Map<Text, Layout>) -> List<Entry> {
  // A quote is left out only if its reading is missing.
  claim result.map(entry => entry.quote)
    == quotes.filter(quote => can_be_read(quote, notebook, layouts))
  claim every entry in result {
    layouts.get(entry.quote.reading_id) is some(layout)
      and entry_of(entry.quote, notebook, layout) == entry
  }

  var entries = List<Entry>()
  for index, quote in quotes {
    invariant entries.map(entry => entry.quote)
      == quotes[..index].filter(done => can_be_read(done, notebook, layouts))

    layout = layouts.get(quote.reading_id) else continue
    entries.push(entry_of(quote, notebook, layout) else continue)
  }

  entries
}

spec fn can_be_read(quote: Quote, notebook: Notebook, layouts: Map<Text, Layout>) -> Bool {
  layouts.has(quote.reading_id) and notebook.readings.any(reading => reading.id == quote.reading_id)
}
