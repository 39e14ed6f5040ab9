import widgets/combobox { MultiSelect, Option }
import widgets/dialog
import ../rules/negations
import ../state/library

pub view NegationList(on.close) {
  var refused: Text? = none

  fn choose(typed: [Text]) {
    @refused = typed.first_where(word => negations.entry_for(word) is none)
    entries = Set.of(typed.filter_map(word => negations.entry_for(word))).keys()
    library.change(it => it.negations = entries)
  }

  <dialog.Dialog aria-label="Listed negations" on.close={on.close()}>
    <div class="stack">
      <h2>"Listed negations"</h2>
      <p>
        "Leaving one of these out of a sentence that you quote raises a warning. "
        "“n't” stands for every word that ends in it. Add hedges, or another language’s words."
      </p>
      <MultiSelect
        aria-label="Add a word"
        placeholder="Add a word"
        autofocus
        allows_custom={true}
        options={[]}
        no_options=""
        chosen={library.notebook.negations.map(word => Option { value: word, label: word })}
        on.change={choose(value.map(option => option.value))}
      />
      if @refused is some(phrase) {
        <p class="alert danger" role="alert">
          "“{phrase}” wasn’t added. Only single words can be listed."
        </p>
      }
      <div class="row">
        <button
          class="ghost"
          disabled={library.notebook.negations == negations.usual}
          on.click={choose(negations.usual)}
        >
          "Back to the usual list"
        </button>
        <button class="primary end" on.click={on.close()}>"Done"</button>
      </div>
    </div>
  </dialog.Dialog>
}
