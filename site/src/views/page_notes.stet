// Her say on a page's footnotes, beside a quotation and under the page.
import icons { Icon }
import ../reading/note_blocks { NoteBlock }
import ../state/desk

const shown_chars = 60

// The notes that a quotation passes over, or comes from.
pub view QuotedNotes(blocks: [NoteBlock]) {
  <ul class="notes" aria-label="Footnotes">
    for block in blocks row_height 52 {
      <li class="row">
        <p>
          "“{block.text.first_chars(shown_chars)}{if block.text.char_count() > shown_chars { "…" } else { "" }}” "
          <small class="muted">"on p. {block.page.label()}"</small>
        </p>
        <Answers block={block} label="the notes on" on.deny={Window.focus("workbench")}/>
      </li>
    }
  </ul>
}

// `is_starting` is true while she's picking the line at which the page's notes start.
pub view NotesBar(id: HtmlName, page: Str, block: NoteBlock?, edit is_starting: Bool) {
  <div class="row notes-bar" role="group" aria-label="Footnotes of p. {page}">
    if block is some(found) {
      <small class="muted">
        if found.is_approved { "Footnotes" } else { "Are these footnotes?" }
      </small>
      <Answers block={found} label="the footnotes of" on.deny={Window.focus(id)}/>
    }
    <button
      id={id}
      class="small ghost end"
      aria-label="Pick where the footnotes of p. {page} start"
      aria-expanded={@is_starting}
      on.click={@is_starting = not @is_starting}
    >
      if @is_starting {
        "Cancel"
      } else if block is none {
        "Start footnotes…"
      } else {
        "Start elsewhere…"
      }
    </button>
  </div>
}

// The buttons go when she denies the notes, so `on.deny` has to move the focus.
view Answers(block: NoteBlock, label: Str, on.deny) {
  fn deny() {
    on.deny()
    desk.deny_notes(block)
  }

  <button
    class="small"
    aria-label="Approve {label} p. {block.page.label()}"
    aria-pressed={block.is_approved}
    on.click={desk.approve_notes(block)}
  >
    if block.is_approved { <Icon name={icons.check}/> }
    "Approve"
  </button>
  <button
    class="small ghost"
    aria-label="No notes: reject {label} p. {block.page.label()}"
    data-tip="These lines are part of the body"
    on.click={deny()}
  >
    "No notes"
  </button>
}
