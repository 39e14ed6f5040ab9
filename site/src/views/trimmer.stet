// A clip's passage, in which words are struck out and added.
import icons { Icon }
import ../rules/clip { Clip, Edit, Insertion }
import ../rules/extract { Extract }
import ../rules/quotation { Addition }
import ../rules/word { Word }
import ./addition_form { AdditionForm }
import ./sweep { Pickable, Stroke, move_focus, sweep }

table Tool | hint: Str {
  strike   | "Pick words to strike out or restore."
  add      | "Pick the place for your words."
}

// A place at which words are being added. `initial` has those that are there already.
data Place { before: Int, label: Text, initial: Text = "" }

// `words` are those that the clip covers.
pub view Trimmer(clip: Clip, words: [Word], extract: Extract, on.edit: Edit) {
  var tool = Tool.strike
  var place: Place? = none

  fn close_form(closed: Place) {
    (@tool, @place) = (:strike, none)
    next = clip.passage(words).last_where(word => word.at <= closed.before) else return
    Window.focus("word-{next.at}")
  }

  fn finish(chosen: Place, addition: Addition?) {
    close_form(chosen)
    if (addition else "") != chosen.initial { on.edit(:insert(chosen.before, addition)) }
  }

  <div class="row">
    <div class="segmented" role="group" aria-label="Tool">
      <button aria-pressed={@tool == :strike} on.click={(@tool, @place) = (:strike, none)}>
        <Icon name={icons.strikethrough}/>"Strike out"
      </button>
      <button aria-pressed={@tool == :add} on.click={@tool = :add}>
        <Icon name={icons.brackets}/>"Add words"
      </button>
    </div>
    <small class="muted">{@tool.hint}</small>
  </div>
  <Passage clip={clip} words={words} extract={extract} on.edit={on.edit(value)}>
    view gap(here, insertions) {
      <Gap here={here} insertions={insertions} is_offered={@tool == :add} chosen={edit @place}/>
    }
  </Passage>
  if @place is some(chosen) {
    <AdditionForm
      key={chosen.before}
      label={chosen.label}
      initial={chosen.initial}
      on.finish={finish(chosen, value)}
      on.cancel={close_form(chosen)}
    />
  }
}

// `gap` draws what's before each word, and after the last.
view Passage(
  clip: Clip,
  words: [Word],
  extract: Extract,
  gap: view(Place, List<Insertion>),
  on.edit: Edit,
) {
  live passage = clip.passage(words)
  live pencil =
    sweep(on.pick: toggle(Stroke { start: value, end: value }), on.stroke: toggle(value))

  // A stroke strikes out or restores, according to the word that it began on.
  fn toggle(stroke: Stroke) {
    first = stroke.first()
    last = @passage.first_where(word => word.at == stroke.last())?.last else return
    on.edit(
      if clip.struck.has(stroke.start) { :restore(first, last) } else { :strike(first, last) }
    )
  }

  fn looks_struck(word: Word) -> Bool {
    if @pencil.stroke is some(stroke) and stroke.has(word.at) {
      return not clip.struck.has(stroke.start)
    }

    not clip.keeps(word)
  }

  <p
    class="passage"
    role="group"
    aria-label="Passage"
    on.keydown={move_focus(event, ".passage :is(.word, button)")}
  >
    for index, word in @passage {
      if index > 0 {
        <Interruption after={@passage[index - 1]} next={word} words={words}/>
      }
      gap(
        Place { before: word.at, label: "Your words before “{word.bare()}”" },
        clip.insertions_in(@passage, index),
      )
      if word.role == :missing_pages {
        <span class="aside">{word.text}</span>
        continue
      }
      <Pickable
        sweep={@pencil}
        at={word.at}
        is_first={index == 0}
        id="word-{word.at}"
        aria-pressed={not clip.keeps(word)}
        class="word"
        class.struck={looks_struck(word)}
        class.warned={extract.warnings.any(warning => warning.at == word.at)}
      >
        {word.text}
      </Pickable>
    }
    " "
    gap(
      Place { before: (@passage.last()?.last else clip.to) + 1, label: "Your words at the end" },
      clip.insertions_in(@passage, @passage.size),
    )
  </p>
}

view Gap(here: Place, insertions: [Insertion], is_offered: Bool, edit chosen: Place?) {
  for insertion in insertions {
    <button
      class="plain added"
      on.click={@chosen = Place { ..here, before: insertion.before, initial: insertion.words }}
    >
      "[{insertion.words}]"
    </button>
    " "
  }
  if is_offered and insertions.is_empty() {
    <button
      class="plain caret"
      aria-label={here.label}
      aria-pressed={@chosen == here}
      on.click={@chosen = here}
    >
      "+"
    </button>
    " "
  }
}

// What comes between two words: a space, any skipped lines and footnotes, and the turn of a page.
view Interruption(after: Word, next: Word, words: [Word]) {
  between = if next.at == after.at + 1 {
    []
  } else {
    words.filter(word => after.at < word.at < next.at)
  }

  skipped = between.filter(word => word.role == :skipped)

  if next.has_space_before { " " }
  if next.role == :body and between.any(word => word.role is :note(_)) {
    <span class="aside">"footnotes"</span> " "
  }
  if not skipped.is_empty() {
    <span class="aside">"skipped: {skipped.map(word => word.text).join(" ")}"</span> " "
  }
  if after.first_page != next.first_page {
    <span class="aside turn">"p. {next.first_page.label()}"</span> " "
  }
}
