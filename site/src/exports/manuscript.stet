// What an export says, whatever its format.
import text_search
import ../entry { Entry }
import ../outline { Section }
import ../reading/reading { Reading }

pub type BlockKind = heading | quotation | doubt | memo | source

pub data Block { kind: BlockKind, text: Text }

spec fn quotations_in(blocks: [Block]) -> [Text] {
  blocks.filter(block => block.kind is :quotation).map(block => block.text)
}

// A reading that isn't quoted is left out.
pub fn blocks_of(sections: [Section], readings: [Reading], has_memos: Bool) -> List<Block> {
  // Each quotation that has any words is there once, in order, as it's cited. No other is.
  claim quotations_in(result)
    == sections.flat_map(section => section.entries.filter_map(entry => entry.cited()))

  // The chapters come first, each with all of its blocks.
  claim sections.flat_map(section => blocks_under(section, has_memos)).is_prefix_of(result)

  var blocks = List<Block>(), quoted = Set<Text>()
  for index, section in sections {
    invariant quotations_in(blocks)
      == sections[..index].flat_map(done => done.entries.filter_map(entry => entry.cited()))
    invariant blocks == sections[..index].flat_map(done => blocks_under(done, has_memos))

    blocks += blocks_under(section, has_memos)
    for entry in section.entries {
      if entry.citation is not none { quoted.add(entry.quote.reading_id) }
    }
  }

  blocks + sources(readings.filter(reading => quoted.has(reading.id)))
}

// A chapter with nothing to quote is left out.
fn blocks_under(section: Section, has_memos: Bool) -> List<Block> {
  claim quotations_in(result) == section.entries.filter_map(entry => entry.cited())
  claim if result.first() is some(first) {
    first.kind is :heading
      and first.text == section.title
      and result[1..] == section.entries.flat_map(entry => blocks_for(entry, has_memos))
  }

  var blocks = List<Block>()
  for index, entry in section.entries {
    invariant quotations_in(blocks) == section.entries[..index].filter_map(done => done.cited())

    blocks += blocks_for(entry, has_memos)
  }

  if not blocks.is_empty() {
    blocks.insert(0, Block { kind: :heading, text: section.title })
  }

  blocks
}

// A doubt goes with its quotation, so that exporting isn't a way to lose a warning.
fn blocks_for(entry: Entry, has_memos: Bool) -> List<Block> {
  claim if entry.cited() is some(text) {
    quotations_in(result) == [text]
  } else {
    result.is_empty()
  }

  claim every block in result { block.kind is not :heading }
  claim if entry.citation is not none and not entry.doubts().is_empty() {
    result is [quotation, doubt, ..]
      and quotation.kind is :quotation
      and doubt.kind is :doubt
      and doubt.text == "To check: {entry.doubts().join("; ")}"
  }

  var blocks: List<Block> = [Block { kind: :quotation, text: entry.cited() else return [] }]
  doubts = entry.doubts()
  if not doubts.is_empty() {
    blocks.push(Block { kind: :doubt, text: "To check: {doubts.join("; ")}" })
  }

  if has_memos and not entry.quote.memo.is_empty() {
    blocks.push(Block { kind: :memo, text: "Note: {entry.quote.memo}" })
  }

  blocks
}

fn sources(readings: [Reading]) -> List<Block> {
  claim quotations_in(result).is_empty()

  if readings.is_empty() { return [] }
  labels = readings.map(reading => reading.label()).sorted_by(label => text_search.fold(label))
  heading: List<Block> = [Block { kind: :heading, text: "Sources" }]
  heading + labels.map(text => Block { kind: :source, text })
}
