// Her say on a page's footnotes, beside a quotation and under the page.
import ../reading/note_blocks { NoteBlock }
import ../state/desk
import ./approval { ApprovalButton, ApprovalList, ApprovalRow, ApprovalSection }

const shown_chars = 60

// The notes that a quotation passes over, or comes from.
pub view QuotedNotes(blocks: [NoteBlock]) {
  if blocks.is_empty() { return }
  <ApprovalSection
    title="Footnotes"
    question="To check: do a page’s footnotes start at this line?"
    is_waiting={blocks.any(block => not block.is_approved)}
  >
    <ApprovalList label="Footnotes">
      for block in blocks row_height 52 {
        <ApprovalRow text={shortened(block.text)} page={block.page}>
          <Answers block={block} label="the notes on" on.deny={Window.focus("workbench")}/>
        </ApprovalRow>
      }
    </ApprovalList>
  </ApprovalSection>
}

fn shortened(line: Str) -> Text {
  if line.char_count() > shown_chars { "{line.first_chars(shown_chars)}…" } else { line }
}

// `is_starting` is true while she's picking the line at which the page's notes start.
pub view NotesBar(id: HtmlName, page: Str, block: NoteBlock?, edit is_starting: Bool) {
  <div class="row notes-bar" role="group" aria-label="Footnotes of p. {page}">
    if block is some(found) {
      <small class="muted">
        if found.is_approved { "Footnotes" } else { "Are these footnotes?" }
      </small>
      <Answers block={found} label="the footnotes of" on.deny={Window.focus(id)}/>
    }
    <button
      id={id}
      class="small ghost end"
      aria-label="Pick where the footnotes of p. {page} start"
      aria-expanded={@is_starting}
      on.click={@is_starting = not @is_starting}
    >
      if @is_starting {
        "Cancel"
      } else if block is none {
        "Start footnotes…"
      } else {
        "Start elsewhere…"
      }
    </button>
  </div>
}

// The buttons go when she denies the notes, so `on.deny` has to move the focus.
view Answers(block: NoteBlock, label: Str, on.deny) {
  fn deny() {
    on.deny()
    desk.deny_notes(block)
  }

  <ApprovalButton
    label="Approve"
    is_chosen={block.is_approved}
    is_proposed={not block.is_approved}
    aria-label="Approve {label} p. {block.page.label()}"
    on.click={desk.approve_notes(block)}
  />
  <button
    class="small ghost"
    aria-label="No notes: reject {label} p. {block.page.label()}"
    data-tip="These lines are part of the body"
    on.click={deny()}
  >
    "No notes"
  </button>
}
