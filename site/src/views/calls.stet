// The possible calls in a quotation, to drop or keep.
import ../rules/word { Call }
import ../state/desk
import ./approval { ApprovalButton, ApprovalList, ApprovalRow, ApprovalSection }

pub view Calls(calls: [Call]) {
  if calls.is_empty() { return }

  waiting = calls.filter(call => call.is_waiting())
  numbers = if waiting.all(call => call.is_dropped) { "dropped number" } else { "number" }

  <ApprovalSection
    title="Numbers that could call a note"
    question="To check: does each {numbers} call a note?"
    is_waiting={not waiting.is_empty()}
  >
    <ApprovalList label="Possible calls">
      for call in calls row_height 52 {
        <ApprovalRow text="{call.stem}{call.digits}">
          <Answer call={call} drops={true} label="Drop"/>
          <Answer call={call} drops={false} label="Keep"/>
        </ApprovalRow>
      }
    </ApprovalList>
  </ApprovalSection>
}

view Answer(call: Call, drops: Bool, label: Str) {
  <ApprovalButton
    label="{label} the {call.digits}"
    is_chosen={call.is_dropped == drops and not call.is_waiting()}
    is_proposed={call.is_dropped == drops and call.is_waiting()}
    aria-label="{label} the {call.digits} of “{call.stem}{call.digits}”"
    on.click={desk.set_dropped(call, drops)}
  />
}
