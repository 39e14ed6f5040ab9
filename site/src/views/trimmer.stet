// A clip's passage, in which words are struck out and added.
import ../rules/clip { Clip, Edit }
import ../rules/extract { Extract }
import ../rules/word { Word }
import ./sweep { Pickable, Stroke, move_focus, sweep }

// `words` are those that the clip covers.
pub view Trimmer(clip: Clip, words: [Word], extract: Extract, on.edit: Edit) {
  live passage = clip.passage(words)
  live pencil =
    sweep(on.pick: toggle(Stroke { start: value, end: value }), on.stroke: toggle(value))

  // A stroke strikes out or restores, according to the word that it began on.
  fn toggle(stroke: Stroke) {
    last = @passage.first_where(word => word.at == stroke.last())?.last else return
    on.edit(
      if clip.struck.has(stroke.start) {
        :restore(stroke.first(), last)
      } else {
        :strike(stroke.first(), last)
      }
    )
  }

  fn looks_struck(word: Word) -> Bool {
    if @pencil.stroke is some(stroke) and stroke.has(word.at) {
      return not clip.struck.has(stroke.start)
    }

    not clip.keeps(word)
  }

  <p
    class="passage"
    role="group"
    aria-label="Passage"
    on.keydown={move_focus(event, ".passage .word")}
  >
    for index, word in @passage {
      if index > 0 {
        <Interruption after={@passage[index - 1]} next={word} words={words}/>
      }
      if word.role == :missing_pages {
        <span class="aside">"pages missing"</span>
        continue
      }
      <Pickable
        sweep={@pencil}
        at={word.at}
        is_first={index == 0}
        aria-pressed={not clip.keeps(word)}
        class="word"
        class.struck={looks_struck(word)}
        class.warned={extract.warnings.any(warning => warning.at == word.at)}
      >
        {word.text}
      </Pickable>
    }
  </p>
}

// What comes between two words: a space, any lines that are skipped, and the turn of a page.
view Interruption(after: Word, next: Word, words: [Word]) {
  skipped = if next.at == after.at + 1 {
    []
  } else {
    words.filter(word => after.at < word.at < next.at)
  }

  if next.has_space_before { " " }
  if not skipped.is_empty() {
    <span class="aside">"skips {skipped.map(word => word.text).join(" ")}"</span> " "
  }
  if after.first_page != next.first_page {
    <span class="aside turn">"p. {next.first_page.label()}"</span> " "
  }
}
