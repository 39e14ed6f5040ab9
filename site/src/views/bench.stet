// The pane beside the reading, where its quotations are worked on.
import icons { Icon }
import ../state/desk
import ./entry_card { EntryCard }

pub view Bench() {
  <div class="bench"><Quotations/></div>
}

view Quotations() {
  if desk.entries.is_empty() {
    <div class="empty">
      <Icon name={icons.highlighter}/>
      <h2>"Clip a passage"</h2>
      <p>
        "Drag across it, or pick its first word and then its last. It can run over a page break."
      </p>
    </div>
  }
  <ul class="entries">
    for entry in desk.entries { <li><EntryCard entry={entry}/></li> }
  </ul>
}
