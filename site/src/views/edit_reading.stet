import widgets/dialog
import ../reading/breaks
import ../reading/details { details_of }
import ../reading/note_blocks { blocks_in }
import ../reading/numbering
import ../reading/reading { Choices, Reading }
import ../reading/rivals
import ../reading/sheets { sheets_of }
import ../state/desk
import ../state/library
import ./details_fields { DetailsFields }
import ./page_questions { PageQuestions }

pub view EditReading(reading: Reading, on.close) {
  var draft = details_of(reading)
  var refusal: Text? = none

  // How many pages have footnotes, once she has asked to find them. That too waits for Save.
  var found_notes: Int? = none
  live leaves = breaks.split(library.text_of(reading.id) else "", reading.choices.cutting)
  live has_numbers = numbering.found_numbers(@leaves) is not none
  live choices: Choices = @draft.applied_to(reading.choices)
  live questions = rivals.questions_of(@leaves, @choices)

  // An older reading may have open questions, which can stay open until she renumbers it.
  live unanswered: Text? = if @choices == reading.choices {
    none
  } else {
    rivals.problem(@questions)
  }

  // Its pages may be out of order too, which she couldn't put right here.
  live was_in_order = rivals.disorder(rivals.questions_of(@leaves, reading.choices)) is none
  live disorder: Text? = if @was_in_order { rivals.disorder(@questions) } else { none }

  live problem = @draft.problem(@has_numbers) else @unanswered else @disorder

  fn save() {
    (typed, finds_notes) = (@draft, @found_notes is not none)
    @refusal = library.change_reading(reading.id, it => {
      typed.apply_to(edit it)
      if finds_notes { it.choices.finds_notes = true }
    })

    if @refusal is none { on.close() }
  }

  // The button goes, so the focus moves to what replaces it.
  fn find_notes() {
    @refusal = library.refusal_of(reading.id, it => it.choices.finds_notes = true)
    if @refusal is not none { return }
    finding = Choices { ..@choices, finds_notes: true }
    @found_notes = blocks_in(sheets_of(library.text_of(reading.id) else "", finding)).size
    Window.focus("found-notes")
  }

  action remove() {
    skip if running

    count = library.notebook.quotes.count(quote => quote.reading_id == reading.id)
    detail = "Its {count.with_noun("quotation", "quotations")} will go too. This can’t be undone."
    if await dialog.confirm(
      "Remove this reading?",
      detail: detail,
      accept: "Remove",
      is_destructive: true,
    ) {
      await on.close()
      library.remove_reading(reading.id)
    }
  }

  <dialog.Dialog aria-label="About this reading" on.close={on.close()}>
    <form on.submit={save()}>
      <h2>"About this reading"</h2>
      <DetailsFields details={edit @draft} has_numbers={@has_numbers}/>
      <PageQuestions questions={@questions} picked={edit @draft.picked_pages}/>
      <Footnotes
        finds_notes={reading.choices.finds_notes}
        found={@found_notes}
        on.find={find_notes()}
      />
      if @refusal is some(refusal) { <p class="alert danger" role="alert">{refusal}</p> }
      if @problem is some(problem) { <p class="alert danger" role="alert">{problem}</p> }
      <footer>
        <button type="button" class="ghost danger" on.click={remove()}>"Remove reading"</button>
        <button type="button" class="end" on.click={on.close()}>"Cancel"</button>
        <button class="primary" disabled={@problem is not none}>"Save"</button>
      </footer>
    </form>
  </dialog.Dialog>
}

view Footnotes(finds_notes: Bool, found: Int?, on.find) {
  <div id="found-notes" class="row" tabindex="-1" role="status">
    if found is some(pages) {
      <small class="muted">"It has footnotes on {pages.with_noun("page", "pages")}."</small>
      <small class="muted">"Save to keep this."</small>
    } else if not finds_notes {
      <button type="button" on.click={on.find()}>"Find footnotes"</button>
      <small class="muted">"It was saved before they were looked for."</small>
    } else if desk.layout is some(layout) {
      <small class="muted">
        "It has footnotes on {layout.notes.size.with_noun("page", "pages")}."
      </small>
    }
  </div>
}
