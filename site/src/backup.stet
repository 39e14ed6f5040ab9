// A file with all of a student's work in it.
import json { Json }
import ./notebook { Notebook }

// `texts` are by reading.
pub data Backup { notebook: Notebook, texts: Map<Text, Text> }

Backup is Json { is_saved = true }

pub fn Backup.encoded(self) -> Text { json.encode(self) }

pub fn Backup.read(text: Str) -> Backup? { json.try_decode<Backup>(text) }

// The browser may have lost a text before the backup was made, and the rest is still worth having.
pub fn Backup.missing_texts(self) -> Int {
  @notebook.readings.count(reading => not @texts.has(reading.id))
}
