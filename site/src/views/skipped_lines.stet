// The lines that a quotation passes over, for approval.
import icons { Icon }
import ../reading/skips { Skip }
import ../state/desk

pub view SkippedLines(lines: [Skip]) {
  <ul class="skips" aria-label="Skipped lines">
    for skip in lines {
      <li class="row">
        <p>"“{skip.text}” " <small class="muted">"on p. {skip.page.label()}"</small></p>
        <button
          class="small"
          aria-label="Approve skipping “{skip.text}” on p. {skip.page.label()}"
          aria-pressed={skip.is_approved}
          data-tip="It’s a header or a footer"
          on.click={desk.set_skipped(skip.line, true)}
        >
          if skip.is_approved { <Icon name={icons.check}/> }
          "Approve"
        </button>
        <button
          class="small ghost"
          aria-label="Restore “{skip.text}” on p. {skip.page.label()}"
          data-tip="It’s the author’s text"
          on.click={restore(skip)}
        >
          "Restore"
        </button>
      </li>
    }
  </ul>
}

// The line's row goes, and would take the focus with it.
fn restore(skip: Skip) {
  desk.set_skipped(skip.line, false)
  Window.focus("workbench")
}
