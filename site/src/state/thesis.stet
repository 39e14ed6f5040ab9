// The chapters, and their quotations from all the readings.
import page
import ../notebook { Chapter }
import ../outline
import ../reading/layout { Layout }
import ../reading/reading { Reading }
import ./library

// The layouts follow only the readings, so moving a quotation doesn't lay them all out again. One
// that isn't quoted is left out, so that nothing in its text can get in the way of the others.
live readings: List<Reading> = library.notebook.readings.filter(
  reading => library.notebook.quotes.any(quote => quote.reading_id == reading.id)
)

live layouts = lay_out_all()
pub live sections = outline.sections_of(library.notebook, @layouts)

fn lay_out_all() -> Map<Text, Layout> {
  var laid_out = Map<Text, Layout>()
  for reading in @readings {
    text = library.text_of(reading.id) else continue
    laid_out[reading.id] = Layout(text, reading.choices)
  }

  laid_out
}

// Returns the new chapter's id.
pub fn add_chapter(title: Str) -> Text {
  chapter = Chapter { id: page.uuid(), title }
  library.change(it => it.chapters.push(chapter))
  chapter.id
}

pub fn rename_chapter(id: Str, title: Str) {
  library.change(it => if edit it.chapter(id) is some(chapter) { chapter.title = title })
}

pub fn move_chapter(id: Str, places: Int) { library.change(it => it.move_chapter(id, places)) }

pub fn delete_chapter(id: Str) {
  library.change(it => it.chapters.retain(chapter => chapter.id != id))
}
