import icons { Icon }
import site
import widgets/dialog
import widgets/tooltips
import ./state/desk
import ./state/library
import ./views/add_reading { AddReading }
import ./views/reader { Reader }
import ./views/reading_bar { ReadingBar }

const config = site.Config { base: "./" }

view Page() {
  <div class="app">
    <header class="top">
      <h1><Icon name={icons.quote}/><span>"Honest Quote Clipper"</span></h1>
    </header>
    <main>
      if desk.reading is some(reading) and desk.layout is some(layout) {
        <ReadingBar reading={reading}/>
        <Reader layout={layout}/>
      } else if not library.is_loading {
        <button on.click={add_reading.open()}>"Paste a reading"</button>
        <button on.click={desk.add_sample()}>"Try a sample reading"</button>
      }
    </main>
    <AddReading/>
    <dialog.ConfirmDialog/>
    <tooltips.Tooltips/>
  </div>
}
