import icons { Icon }
import ../reading/reading { Reading }
import ../state/desk
import ../state/library
import ./add_reading
import ./edit_reading { EditReading }

pub view ReadingBar(reading: Reading) {
  var is_editing = false

  <div class="bar">
    <select aria-label="Reading" value={reading.id} on.change={desk.open_reading(value)}>
      for other in library.notebook.readings { <option value={other.id}>{other.label()}</option> }
    </select>
    <button
      class="ghost icon"
      aria-label="Reading details"
      data-tip="Reading details"
      on.click={@is_editing = true}
    >
      <Icon name={icons.settings_2}/>
    </button>
    <button class="end" aria-label="Paste a reading" on.click={add_reading.open()}>
      <Icon name={icons.plus}/><span class="wide-only">"Paste a reading"</span>
    </button>
  </div>
  if @is_editing {
    <EditReading key={reading.id} reading={reading} on.close={@is_editing = false}/>
  }
}
