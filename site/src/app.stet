import icons { Icon }
import site
import ./state/desk
import ./state/library
import ./views/reader { Reader }

const config = site.Config { base: "./" }

view Page() {
  <div class="app">
    <header class="top">
      <h1><Icon name={icons.quote}/><span>"Honest Quote Clipper"</span></h1>
    </header>
    <main>
      if desk.layout is some(layout) {
        <Reader layout={layout}/>
      } else if not library.is_loading {
        <button on.click={desk.add_sample()}>"Try a sample reading"</button>
      }
    </main>
  </div>
}
