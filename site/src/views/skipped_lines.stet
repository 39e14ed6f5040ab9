// The lines that a quotation passes over, for approval.
import ../reading/skips { Skip }
import ../state/desk
import ./approval { ApprovalButton, ApprovalList, ApprovalRow, ApprovalSection }

pub view SkippedLines(lines: [Skip]) {
  if lines.is_empty() { return }
  <ApprovalSection
    title="Skipped lines"
    question="To check: is each skipped line a header or a footer?"
    is_waiting={lines.any(skip => not skip.is_approved)}
  >
    <ApprovalList label="Skipped lines">
      for skip in lines {
        <ApprovalRow text={skip.text} page={skip.page}><Answers skip={skip}/></ApprovalRow>
      }
    </ApprovalList>
  </ApprovalSection>
}

view Answers(skip: Skip) {
  <ApprovalButton
    label="Approve"
    is_chosen={skip.is_approved}
    is_proposed={not skip.is_approved}
    aria-label="Approve skipping “{skip.text}” on p. {skip.page.label()}"
    data-tip="It’s a header or a footer"
    on.click={desk.set_skipped(skip.line, true)}
  />
  <button
    class="small ghost"
    aria-label="Restore “{skip.text}” on p. {skip.page.label()}"
    data-tip="It’s the author’s text"
    on.click={restore(skip)}
  >
    "Restore"
  </button>
}

// The line's row goes, and would take the focus with it.
fn restore(skip: Skip) {
  desk.set_skipped(skip.line, false)
  Window.focus("workbench")
}
