import ../rules/quotation { Addition, tidied }
import ./unsaved { AskBeforeLeaving }

// `on.finish` is given none if she removes the words that were there.
pub view AdditionForm(label: Str, initial: Str, on.finish: Addition?, on.cancel) {
  var typed: Text = initial
  live words = tidied(@typed)
  live is_refused = not @words.is_empty() and Addition.of(@words) is none

  <form
    class="stack"
    style.--gap="0.5rem"
    on.submit={on.finish(Addition.of(@words))}
    on.keydown.escape={on.cancel()}
  >
    <label>
      {label}
      <input autofocus autocomplete="off" aria-invalid={@is_refused} value={edit @typed}/>
    </label>
    if @is_refused {
      <small class="danger" role="alert">
        "Leave out the square brackets. They’re added for you."
      </small>
    }
    <div class="row">
      <button class="small" disabled={@is_refused}>"Add in brackets"</button>
      <button type="button" class="small ghost" on.click={on.cancel()}>"Cancel"</button>
      if not initial.is_empty() {
        <button type="button" class="small ghost danger end" on.click={on.finish(none)}>
          "Remove these words"
        </button>
      }
    </div>
  </form>
  <AskBeforeLeaving is_on={@words != initial}/>
}
