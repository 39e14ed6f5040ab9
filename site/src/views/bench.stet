// The pane beside the reading, where its quotations are worked on.
import icons { Icon }
import ../state/desk
import ./entry_card { EntryCard }
import ./quote_editor { QuoteEditor }

pub view Bench() {
  <div class="bench">
    if desk.open_entry is some(entry) and desk.layout is some(layout) {
      <QuoteEditor key={entry.id} entry={entry} layout={layout}/>
    } else {
      <Quotations/>
    }
  </div>
}

view Quotations() {
  if desk.entries.is_empty() {
    <div class="empty">
      <Icon name={icons.highlighter}/>
      <h2>"Clip a passage"</h2>
      <p>
        "Drag across it, or pick its first word and then its last. It can run over a page break."
      </p>
    </div>
  }
  <ul class="entries">
    for entry in desk.entries {
      <li><EntryCard entry={entry} on.click={desk.open_quote(entry)}/></li>
    }
  </ul>
}
