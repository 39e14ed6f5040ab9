// What an export says, whatever its format.
import text_search
import ../entry { Entry }
import ../outline { Section }
import ../reading/reading { Reading }

pub type Kind = heading | quotation | doubt | note | source

pub data Block { kind: Kind, text: Text }

// A chapter with nothing to quote is left out, and so is a reading that isn't quoted.
pub fn blocks_of(sections: [Section], readings: [Reading], has_notes: Bool) -> List<Block> {
  var blocks = List<Block>(), quoted = Set<Text>()
  for section in sections {
    entries = section.entries.filter(entry => entry.citation is not none)
    if not entries.is_empty() { blocks.push(Block { kind: :heading, text: section.title }) }
    for entry in entries {
      blocks += blocks_for(entry, has_notes)
      quoted.add(entry.quote.reading_id)
    }
  }

  blocks + sources(readings.filter(reading => quoted.has(reading.id)))
}

// A doubt goes with its quotation, so that exporting isn't a way to lose a warning.
fn blocks_for(entry: Entry, has_notes: Bool) -> List<Block> {
  var blocks: List<Block> = [Block { kind: :quotation, text: entry.cited() else return [] }]
  doubts = entry.doubts()
  if not doubts.is_empty() {
    blocks.push(Block { kind: :doubt, text: "To check: {doubts.join("; ")}" })
  }

  if has_notes and not entry.quote.note.is_empty() {
    blocks.push(Block { kind: :note, text: "Note: {entry.quote.note}" })
  }

  blocks
}

fn sources(readings: [Reading]) -> List<Block> {
  if readings.is_empty() { return [] }
  labels = readings.map(reading => reading.label()).sorted_by(label => text_search.fold(label))
  heading: List<Block> = [Block { kind: :heading, text: "Sources" }]
  heading + labels.map(text => Block { kind: :source, text })
}
