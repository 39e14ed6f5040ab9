// Mended hyphens, for approval.
import icons { Icon }
import ../reading/hyphens { Mend }
import ../reading/layout { MendedHyphen }
import ../state/desk
import ./approval { ApprovalList, ApprovalSection }

pub view AllMends(hyphens: [MendedHyphen]) {
  waiting = hyphens.filter(found => not found.is_approved)

  if hyphens.is_empty() {
    <p class="empty">"No word in this reading is broken at the end of a line."</p>
    return
  }
  <div class="summary">
    if waiting.is_empty() {
      <p class="muted">"Every mend is approved. You can still change any of them."</p>
    } else {
      <p class="muted">"Pick each word’s spelling. The dashed one is proposed."</p>
      <button on.click={desk.approve(waiting)}>"Approve all {waiting.size}"</button>
    }
  </div>
  <Mends hyphens={hyphens}/>
}

// Those in a quotation's kept words.
pub view QuotedMends(hyphens: [MendedHyphen]) {
  if hyphens.is_empty() { return }
  <ApprovalSection
    title="Mended hyphens"
    question="Pick a spelling to approve it"
    is_waiting={hyphens.any(found => not found.is_approved)}
  >
    <Mends hyphens={hyphens}/>
  </ApprovalSection>
}

view Mends(hyphens: [MendedHyphen]) {
  <ApprovalList label="Mended hyphens">
    for found in hyphens row_height 72 {
      <li>
        <small class="muted">"“{found.head}- / {found.tail}” on p. {found.page.label()}"</small>
        <div class="row">
          for mend in Mend.all { <Spelling found={found} mend={mend}/> }
        </div>
      </li>
    }
  </ApprovalList>
}

view Spelling(found: MendedHyphen, mend: Mend) {
  is_chosen = found.is_approved and found.mend == mend

  <button
    class="plain spelling"
    class.proposed={not found.is_approved and found.mend == mend}
    aria-pressed={is_chosen}
    data-tip={mend.label}
    on.click={desk.approve([MendedHyphen { ..found, mend }])}
  >
    if is_chosen { <Icon name={icons.check}/> }
    {found.spelled(mend)}
  </button>
}
