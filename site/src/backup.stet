// A file with all of a student's work in it.
import json { Json }
import ./notebook { Notebook }

// `texts` are by reading.
pub data Backup { notebook: Notebook, texts: Map<Text, Text> }

Backup is Json { is_saved = true }

pub fn Backup.encoded(self) -> Text { json.encode(self) }

pub fn Backup.read(text: Str) -> Backup? {
  backup = try json.try_decode<Backup>(text)
  is_whole = backup.notebook.readings.all(reading => backup.texts.has(reading.id))
  if is_whole { backup } else { none }
}
