// A reading's pages, line for line as they were pasted, in which passages are selected.
import ../reading/layout { Layout }
import ../reading/note_blocks { NoteBlock }
import ../reading/sheets { Line, Sheet }
import ../state/desk
import ./page_notes { NotesBar }
import ./sweep { Pickable, Stroke, move_focus, sweep }

pub view Reader(layout: Layout) {
  // The first word of a selection that's being made by two clicks.
  var anchor: Int? = none
  live words = sweep(on.pick: pick(value), on.stroke: clip(value))
  live selection = @words.stroke else @anchor.map(start => Stroke { start, end: @words.reached })

  fn pick(at: Int) {
    if @anchor is some(start) { clip(Stroke { start, end: at }) } else { @anchor = at }
  }

  fn clip(stroke: Stroke) {
    @anchor = none
    desk.clip_between(stroke.first(), stroke.last())
  }

  <div class="frame" on.keydown.escape={@anchor = none}>
    <div class="reader" id="reader" on.keydown={move_focus(event, "#reader .piece")}>
      for index, sheet in layout.sheets row_height 640 {
        <Paper
          sheet={sheet}
          index={index}
          notes={layout.notes.first_where(block => block.page_index == index)}
          words={@words}
          selection={@selection}
        />
      }
    </div>
    <div role="status">
      if @anchor is not none {
        <p class="prompt">
          <span>"Now pick the last word."</span>
          <button class="small" on.click={@anchor = none}>"Cancel"</button>
        </p>
      }
    </div>
  </div>
}

view Paper(sheet: Sheet, index: Int, notes: NoteBlock?, words: sweep, selection: Stroke?) {
  var is_starting = false

  fn start_notes(line: Line) {
    @is_starting = false
    Window.focus("notes-{index}")
    desk.start_notes(index, line)
  }

  first_line = sheet.lines.first_where(line => not line.is_skipped)?.number
  last_line = sheet.lines.last_where(line => not line.is_skipped)?.number

  <div class="leaf">
    if sheet.follows_gap { <p class="gap">"The page numbers jump here."</p> }
    <section class="paper" class.starting={@is_starting} aria-label="Page {sheet.number.label()}">
      <span class="folio">"p. {sheet.number.label()}"</span>
      for line in sheet.lines {
        <div
          class="line"
          class.spaced={line.follows_blank}
          class.skipped={line.is_skipped}
          class.footnote={line.footnote is not none}
          class.opens-notes={line.number == notes?.line}
        >
          if @is_starting {
            <button
              class="small start"
              aria-label="Start here: the footnotes begin at “{line.text.first_chars(60)}”"
              on.click={start_notes(line)}
            >
              "Start here"
            </button>
          }
          if line.is_skipped {
            <span class="furniture">{line.text}</span>
          } else {
            <Pieces
              line={line}
              opens_page={line.number == first_line}
              words={words}
              selection={selection}
            />
          }
          is_outermost = line.number == first_line or line.number == last_line
          if line.can_be_skipped and (line.is_skipped or is_outermost) { <SkipButton line={line}/> }
        </div>
      }
    </section>
    if not sheet.lines.is_empty() {
      <NotesBar
        id="notes-{index}"
        page={sheet.number.label()}
        block={notes}
        is_starting={edit @is_starting}
      />
    }
  </div>
}

view SkipButton(line: Line) {
  <button
    class="plain skip"
    aria-label="Skip the line “{line.text.first_chars(60)}”"
    aria-pressed={line.is_skipped}
    data-tip={
      if line.is_skipped {
        "Press if this is the author’s text"
      } else {
        "Skip this line, as a header or footer"
      }
    }
    on.click={desk.set_skipped(line.number, not line.is_skipped)}
  >
    if line.is_skipped { "skipped" } else { "skip" }
  </button>
}

view Pieces(line: Line, opens_page: Bool, words: sweep, selection: Stroke?) {
  for index, piece in line.pieces {
    <Pickable
      sweep={words}
      at={piece.at}
      is_first={opens_page and index == 0}
      id="piece-{piece.at}"
      class="piece"
      class.selected={selection?.has(piece.at) else false}
      class.quoted={desk.quoted_pieces.has((piece.at, line.role_of(piece)))}
      class.broken={desk.broken_pieces.has(piece.at)}
    >
      {piece.text}
      if line.pieces.get(index + 1)?.has_space_before else true { " " }
    </Pickable>
  }
}
