// The possible calls in a quotation, to drop or keep.
import icons { Icon }
import ../rules/word { Call }
import ../state/desk

pub view Calls(calls: [Call]) {
  <ul class="calls" aria-label="Possible calls">
    for call in calls row_height 52 {
      <li class="row">
        <p>"“{call.stem}{call.digits}”"</p>
        <Answer call={call} drops={true} label="Drop"/>
        <Answer call={call} drops={false} label="Keep"/>
      </li>
    }
  </ul>
}

view Answer(call: Call, drops: Bool, label: Str) {
  is_chosen = call.is_dropped == drops and not call.is_waiting()

  <button
    class="small"
    class.proposed={call.is_dropped == drops and call.is_waiting()}
    aria-label="{label} the {call.digits} of “{call.stem}{call.digits}”"
    aria-pressed={is_chosen}
    on.click={desk.set_dropped(call, drops)}
  >
    if is_chosen { <Icon name={icons.check}/> }
    "{label} the {call.digits}"
  </button>
}
