// The saved work. Every change to it goes through here.
import page
import storage
import ../notebook { Notebook, Quote }
import ../reading/reading { Reading }

// The texts may run to megabytes and never change, so they aren't saved again with every trim.
live texts = storage.records<Text>("texts")
live saved = storage.slot("notebook", Notebook(), area: :unsent)

pub live notebook = @saved.value
pub live is_loading = @texts.is_loading

pub fn text_of(reading_id: Str) -> Text? { @texts.all.get(reading_id) }

pub fn change(make_change: pure fn(edit Notebook)) { @saved.change(make_change) }

pub fn change_reading(id: Str, make_change: pure fn(edit Reading)) {
  change(it => if edit it.reading(id) is some(reading) { make_change(edit reading) })
}

pub fn change_quote(id: Str, make_change: pure fn(edit Quote)) {
  change(it => if edit it.quote(id) is some(quote) { make_change(edit quote) })
}

// Returns the id that the reading is given.
pub fn add_reading(details: Reading, text: Str) -> Text {
  reading = Reading { ..details, id: page.uuid() }
  @texts.set(reading.id, text)
  change(it => it.readings.push(reading))
  reading.id
}

pub fn remove_reading(id: Str) {
  change(it => it.remove_reading(id))
  @texts.remove(id)
}
