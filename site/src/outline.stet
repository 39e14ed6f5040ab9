// Every quotation, grouped by chapter.
import ./entry { Entry, entry_of }
import ./notebook { Notebook }
import ./reading/layout { Layout }

pub data Section { key chapter_id: Text?, title: Text, entries: List<Entry> }

// The last section has the quotations that are in no chapter. `layouts` are by reading.
pub fn sections_of(notebook: Notebook, layouts: Map<Text, Layout>) -> List<Section> {
  var sections = List<Section>()
  for index, quotes in notebook.groups() {
    chapter = notebook.chapters.get(index)
    entries =
      quotes.filter_map(quote => entry_of(quote, notebook, try layouts.get(quote.reading_id)))
    sections.push(Section {
      chapter_id: chapter?.id,
      title: chapter?.title else "Not in a chapter",
      entries,
    })
  }

  sections
}
