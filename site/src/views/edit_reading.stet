import widgets/dialog
import ../reading/breaks
import ../reading/details { details_of }
import ../reading/numbering
import ../reading/reading { Reading }
import ../state/library
import ./details_fields { DetailsFields }

pub view EditReading(reading: Reading, on.close) {
  var draft = details_of(reading)
  live leaves = breaks.split(library.text_of(reading.id) else "", reading.choices.cutting)
  live has_numbers = numbering.found_numbers(@leaves) is not none
  live problem = @draft.problem(@has_numbers)

  fn save() {
    typed = @draft
    library.change_reading(reading.id, it => typed.apply_to(edit it))
    on.close()
  }

  action remove() {
    skip if running

    count = library.notebook.quotes.count(quote => quote.reading_id == reading.id)
    detail = "Its {count.with_noun("quotation", "quotations")} will go too. This can’t be undone."
    if await dialog.confirm(
      "Remove this reading?",
      detail: detail,
      accept: "Remove",
      is_destructive: true,
    ) {
      await on.close()
      library.remove_reading(reading.id)
    }
  }

  <dialog.Dialog aria-label="About this reading" on.close={on.close()}>
    <form on.submit={save()}>
      <h2>"About this reading"</h2>
      <DetailsFields details={edit @draft} has_numbers={@has_numbers}/>
      if @problem is some(problem) { <p class="alert danger" role="alert">{problem}</p> }
      <footer>
        <button type="button" class="ghost danger" on.click={remove()}>"Remove reading"</button>
        <button type="button" class="end" on.click={on.close()}>"Cancel"</button>
        <button class="primary" disabled={@problem is not none}>"Save"</button>
      </footer>
    </form>
  </dialog.Dialog>
}
