// Mended hyphens, for approval.
import icons { Icon }
import ../reading/hyphens { Mend }
import ../reading/layout { Break }
import ../state/desk

pub view AllMends(breaks: [Break]) {
  waiting = breaks.filter(found => not found.is_approved)

  if breaks.is_empty() {
    <p class="empty">"No word in this reading is broken at the end of a line."</p>
    return
  }
  <div class="summary">
    if waiting.is_empty() {
      <p class="muted">"Every mend is approved. You can still change any of them."</p>
    } else {
      <p class="muted">"Pick each word’s spelling. The dashed one is proposed."</p>
      <button on.click={desk.approve(waiting)}>"Approve all {waiting.size}"</button>
    }
  </div>
  <Mends breaks={breaks}/>
}

pub view Mends(breaks: [Break]) {
  <ul class="mends" aria-label="Mended hyphens">
    for found in breaks row_height 72 {
      <li>
        <small class="muted">"“{found.head}- / {found.tail}” on p. {found.page.label()}"</small>
        <div class="row">
          for mend in Mend.all { <Spelling found={found} mend={mend}/> }
        </div>
      </li>
    }
  </ul>
}

view Spelling(found: Break, mend: Mend) {
  is_chosen = found.is_approved and found.mend == mend

  <button
    class="plain spelling"
    class.proposed={not found.is_approved and found.mend == mend}
    aria-pressed={is_chosen}
    data-tip={mend.label}
    on.click={desk.approve([Break { ..found, mend }])}
  >
    if is_chosen { <Icon name={icons.check}/> }
    {found.spelled(mend)}
  </button>
}
