// The saved work. Every change to it goes through here.
import page
import storage
import extra/undo
import ../backup { Backup }
import ../notebook { Notebook, Quote }
import ../reading/reading { Reading }

var history = undo.History<Notebook>.new(max_steps: 100)

// The texts may run to megabytes and never change, so they aren't saved again with every trim.
live texts = storage.records<Text>("texts")

live saved =
  storage.slot("notebook", Notebook(), area: :unsent, on.outside_change: @history.clear())

pub live notebook = @saved.value
pub live is_loading = @texts.is_loading
pub live is_unreadable = @saved.is_unreadable
pub live can_undo = @history.can_undo()
pub live can_redo = @history.can_redo()

pub fn text_of(reading_id: Str) -> Text? { @texts.all.get(reading_id) }

pub fn change(make_change: pure fn(edit Notebook)) {
  before = copy @notebook
  @saved.change(make_change)
  if @notebook != before { @history.record(before) }
  retry_texts()
}

// The notebook is saved whole at each change, so a text that failed has to be tried again with it.
fn retry_texts() {
  if not @texts.has_failed { return }
  for id, text in copy @texts.all { @texts.set(id, text) }
}

pub fn undo_change() {
  var restored = copy @notebook
  if @history.undo(edit restored) { @saved.set(restored) }
  retry_texts()
}

pub fn redo_change() {
  var restored = copy @notebook
  if @history.redo(edit restored) { @saved.set(restored) }
  retry_texts()
}

// Returns why the change was refused, if it was.
pub fn change_reading(id: Str, make_change: pure fn(edit Reading)) -> Text? {
  text = text_of(id)
  seen = copy @notebook
  var changed = copy seen
  changed.change_reading(id, text, make_change) catch refused { return refused.message() }

  // If another tab has just saved, the change is made to its work, which may refuse it after all.
  change(it => if it == seen {
    it = copy changed
  } else {
    it.change_reading(id, text, make_change) catch _ {}
  })

  none
}

// Why the change would be refused, if it would. It isn't made.
pub fn refusal_of(id: Str, make_change: pure fn(edit Reading)) -> Text? {
  var tried = copy @notebook
  tried.change_reading(id, text_of(id), make_change) catch refused { return refused.message() }
  none
}

pub fn change_quote(id: Str, make_change: pure fn(edit Quote)) {
  change(it => if edit it.quote(id) is some(quote) { make_change(edit quote) })
}

// Returns the id that the reading is given. The history has no texts in it, so it can't go back
// past a reading's arrival or its removal.
pub fn add_reading(details: Reading, text: Str) -> Text {
  reading = Reading { ..details, id: page.uuid() }
  @texts.set(reading.id, text)
  change(it => it.readings.push(reading))
  @history.clear()
  reading.id
}

pub fn remove_reading(id: Str) {
  change(it => it.remove_reading(id))
  @history.clear()
  remove_texts([id])
}

pub fn back_up() -> Backup { Backup { notebook: @notebook, texts: @texts.all } }

pub fn restore(backup: Backup) {
  for id, text in backup.texts { @texts.set(id, text) }
  @saved.set(backup.notebook)
  @history.clear()
  remove_texts(@texts.all.keys().filter(id => backup.notebook.reading(id) is none))
}

// If the notebook wasn't saved, the old one comes back at a reload, and still needs its texts.
fn remove_texts(ids: [Text]) {
  if @saved.has_failed { return }
  for id in ids { @texts.remove(id) }
}
