// The reading and the bench, side by side, or one above the other in a narrow window.
import extra/panes { Pane, Panes }
import ../reading/reading { Reading }
import ../state/desk
import ./bench { Bench }
import ./reader { Reader }
import ./reading_bar { ReadingBar }

const narrow = "(width < 800px)"

const side_by_side: List<Pane> = [
  Pane { label: "Pages", least: 340 },
  Pane { label: "Bench", size: 520, least: 340 },
]

const stacked: List<Pane> = [
  Pane { label: "Pages", least: 110 },
  Pane { label: "Bench", least: 110 },
]

pub view DeskScreen(reading: Reading) {
  var is_narrow = Window.matches_media(narrow)
  var sizes: List<Int> = []

  task follow_window {
    loop {
      await Window.wait_for(["resize"])
      if Window.matches_media(narrow) != @is_narrow { (@is_narrow, @sizes) = (not @is_narrow, []) }
    }
  }

  <Panes
    sizes={edit @sizes}
    panes={if @is_narrow { stacked } else { side_by_side }}
    is_stacked={@is_narrow}
  >
    view pane(index) {
      if index == 0 { <Pages reading={reading}/> } else { <Bench/> }
    }
  </Panes>
}

view Pages(reading: Reading) {
  <div class="pages">
    <ReadingBar reading={reading}/>
    <OpenPages key={reading.id}/>
  </div>
}

// This is a view of its own so that, if it panics, she can still leave the reading or remove it.
view OpenPages() {
  if desk.layout is some(layout) {
    <Reader layout={layout}/>
  } else {
    <p class="empty">"This reading’s text is missing from the browser’s storage."</p>
  }
}
