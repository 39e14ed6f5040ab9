// One quotation on the bench.
import icons { Icon }
import widgets/toasts
import ../entry { Entry }
import ../reading/fitting
import ../reading/layout { Layout }
import ../rules/clip { Edit }
import ../state/desk
import ../state/library
import ./calls { Calls }
import ./entry_card { Quotation }
import ./filing { Filing }
import ./mends { QuotedMends }
import ./page_notes { QuotedNotes }
import ./skipped_lines { SkippedLines }
import ./trimmer { Trimmer }
import ./warnings { PageFlags, Warnings }

pub view QuoteEditor(entry: Entry, layout: Layout) {
  fn apply(change: Edit) {
    seen = layout
    library.change_quote(entry.id, it => fitting.apply(edit it.clip, change, seen))
  }

  clip = entry.clip

  <article class="stack editor" aria-label="Quotation">
    <Toolbar entry={entry}/>
    <Trimmer
      clip={clip}
      words={layout.words_between(clip.from, clip.to)}
      extract={entry.extract}
      on.edit={apply(value)}
    />
    <Quotation entry={entry}/>
    <Warnings extract={entry.extract} on.edit={apply(value)}/>
    <PageFlags extract={entry.extract}/>
    <SkippedLines lines={entry.skips}/>
    <QuotedNotes blocks={entry.notes}/>
    <Calls calls={entry.extract.calls()}/>
    <QuotedMends hyphens={entry.mended_hyphens}/>
    <Filing quote={entry.quote}/>
  </article>
}

view Toolbar(entry: Entry) {
  action copy_quotation() {
    skip if running

    if not await Clipboard.write(entry.cited() else return) {
      toasts.show("This browser wouldn’t copy it.", kind: :error)
    } else if entry.doubts().is_empty() {
      toasts.show("Copied.", kind: :success)
    } else {
      toasts.show("Copied, but still to check: {entry.doubts().join("; ")}", kind: :warning)
    }
  }

  <div class="row toolbar">
    <button class="ghost" on.click={desk.close_quote()}>
      <Icon name={icons.arrow_left}/>"All quotations"
    </button>
    // The warnings may be out of sight, under a long passage or on a phone.
    if entry.extract.open_warnings().first() is some(warning) {
      count = entry.extract.open_warnings().size
      <button
        class="small flag"
        aria-label="Show {count.with_noun("warning", "warnings")}"
        on.click={Window.scroll_into_view("warning-{warning.at}")}
      >
        <Icon name={icons.triangle_alert}/>"{count}"
      </button>
    }
    <button
      class="ghost icon end"
      aria-label="Delete quotation"
      data-tip="Delete quotation"
      on.click={desk.delete_quote(entry.id)}
    >
      <Icon name={icons.trash}/>
    </button>
    <button class="primary" disabled={entry.citation is none} on.click={copy_quotation()}>
      <Icon name={icons.clipboard_copy}/>"Copy"
    </button>
  </div>
}
