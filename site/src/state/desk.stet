// What's open on the desk.
import page
import storage
import widgets/toasts
import ../entry { Entry, entry_of }
import ../notebook { Quote }
import ../reading/layout { MendedHyphen, Layout }
import ../reading/note_blocks { NoteBlock }
import ../reading/reading { Choices, Reading }
import ../reading/selection
import ../reading/sheets { Line }
import ../rules/word { Call, Role }
import ./library

const sample_text: Str = embed "sample.txt"

const sample = Reading {
  id: "",
  author: "Marsh",
  title: "The Drowned Commons (an invented sample)",
  year: "1998",
  choices: Choices.newest(),
}

live last_opened = storage.slot<Text>("open reading", "", area: :tab)

pub live reading: Reading? =
  library.notebook.reading(@last_opened.value) else library.notebook.readings.last()

// The layout follows only these two, so a trim doesn't lay the reading out again.
live reading_id: Text? = @reading?.id
live choices: Choices? = @reading?.choices
pub live layout = lay_out()

fn lay_out() -> Layout? { Layout(try library.text_of(try @reading_id), try @choices) }

// The open reading's quotations, in the order that they come in it.
pub live entries = gather_entries()
pub live quoted_pieces = pieces_kept_by(@entries)
pub live broken_pieces = pieces_awaiting_approval()

var open_id: Text? = none
pub live open_entry: Entry? = @entries.first_where(entry => entry.id == @open_id)

fn gather_entries() -> List<Entry> {
  laid_out = @layout else return []
  quotes = library.notebook.quotes.filter(quote => quote.reading_id == @reading_id)
  found = quotes.filter_map(quote => entry_of(quote, library.notebook, laid_out))
  found.sorted_by(entry => entry.clip.from)
}

// The role tells a broken word's pieces from those of a footnote between them.
fn pieces_kept_by(entries: [Entry]) -> Set<(Int, Role)> {
  var pieces = Set<(Int, Role)>()
  for entry in entries {
    for word in entry.extract.kept {
      for at in word.at..=word.last { pieces.add((at, word.role)) }
    }
  }

  pieces
}

fn pieces_awaiting_approval() -> Set<Int> {
  laid_out = @layout else return Set()
  waiting = laid_out.mended_hyphens.filter(found => not found.is_approved)
  Set.of(waiting.flat_map(found => [found.at, found.tail_at]))
}

// A refusal stays up long enough to find the quotation that it names.
fn choose(make_change: pure fn(edit Choices)) {
  problem = library.change_reading(@reading_id else return, it => make_change(edit it.choices))
  toasts.show(problem else return, kind: :error, duration: 20s)
}

pub fn approve(hyphens: [MendedHyphen]) {
  choose(it => for found in hyphens { it.approved_mends[found.at] = found.mend })
}

pub fn set_skipped(line: Int, is_skipped: Bool) {
  choose(it => it.skipped_lines[line] = is_skipped)
}

pub fn set_dropped(call: Call, is_dropped: Bool) {
  choose(it => it.dropped_calls[call.at] = is_dropped)
}

pub fn approve_notes(block: NoteBlock) {
  choose(it => it.note_starts[block.page_index] = :line(block.line))
}

pub fn deny_notes(block: NoteBlock) { choose(it => it.note_starts[block.page_index] = :nowhere) }

// A line that she starts the notes at isn't a footer.
pub fn start_notes(page_index: Int, line: Line) {
  choose(it => {
    it.note_starts[page_index] = :line(line.number)
    if line.is_skipped { it.skipped_lines[line.number] = false }
  })
}

pub fn clip_between(first: Int, last: Int) {
  found = selection.clip_of(@layout else return, first, last) catch refusal {
    toasts.show("That can’t be clipped, since it has {refusal.reason}.", kind: :error)
    return
  }

  clip = found else return
  quote = Quote { id: page.uuid(), reading_id: @reading_id else return, clip }
  library.change(it => it.quotes.push(quote))
  put_on_bench(quote.id)
}

pub fn open_quote(entry: Entry) {
  open_reading(entry.quote.reading_id)
  put_on_bench(entry.id)
  start = entry.extract.kept.first()?.at else entry.clip.from
  page_at = @layout?.sheets.last_where(sheet => sheet.at <= start)?.at else return
  Window.scroll_to_row("reader", "{page_at}", 0.0)
  Window.scroll_into_view("piece-{start}")
}

// The focus goes too, since Tab would only get there through every later page.
fn put_on_bench(id: Str) {
  @open_id = id
  Window.focus("workbench")
}

pub fn close_quote() { @open_id = none }

pub fn delete_quote(id: Str) {
  library.change(it => it.quotes.retain(quote => quote.id != id))
}

pub fn open_reading(id: Str) { @last_opened.set(id) }

pub fn add_reading(details: Reading, text: Str) {
  // If this panics or hangs the page, nothing has been saved that would do so again at a reload.
  _ = Layout(text, details.choices)
  open_reading(library.add_reading(details, text))
}

pub fn add_sample() { add_reading(sample, sample_text) }
