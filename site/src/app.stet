import icons { Icon }
import site
import widgets/dialog
import widgets/toasts
import widgets/tooltips
import ./state/desk
import ./state/library
import ./views/add_reading { AddReading }
import ./views/commands { UndoButtons }
import ./views/desk_screen { DeskScreen }

const config = site.Config { base: "./" }

view Page() {
  <div class="app" on.keydown={commands.press(event)}>
    <header class="top">
      <h1><Icon name={icons.quote}/><span>"Honest Quote Clipper"</span></h1>
      <div class="tools"><UndoButtons/></div>
    </header>
    <main>
      if library.is_loading {
        <p class="empty" aria-busy="true">"Opening your readings…"</p>
      } else if desk.reading is some(reading) {
        <DeskScreen reading={reading}/>
      } else {
        <button on.click={add_reading.open()}>"Paste a reading"</button>
        <button on.click={desk.add_sample()}>"Try a sample reading"</button>
      }
    </main>
    <AddReading/>
    <dialog.ConfirmDialog/>
    <toasts.ToastList/>
    <tooltips.Tooltips/>
  </div>
}
