// What's open on the desk.
import storage
import ../reading/layout { Layout }
import ../reading/reading { Choices, Reading }
import ./library

const sample_text: Str = embed "sample.txt"

const sample = Reading {
  id: "",
  author: "Marsh",
  title: "The Drowned Commons (an invented sample)",
  year: "1998",
}

live last_opened = storage.slot<Text>("open reading", "", area: :tab)

pub live reading: Reading? =
  library.notebook.reading(@last_opened.value) else library.notebook.readings.last()

// The layout follows only these two, so a trim doesn't lay the reading out again.
live reading_id: Text? = @reading?.id
live choices: Choices? = @reading?.choices
pub live layout = lay_out()

fn lay_out() -> Layout? { Layout(try library.text_of(try @reading_id), try @choices) }

pub fn open_reading(id: Str) { @last_opened.set(id) }

pub fn add_reading(details: Reading, text: Str) { open_reading(library.add_reading(details, text)) }

pub fn add_sample() { add_reading(sample, sample_text) }
