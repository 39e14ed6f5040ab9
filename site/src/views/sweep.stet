// Picking words by the pointer or the keys, which both the reader and the trimmer do.

// A drag from the word at `start` to the one at `end`, which may be the earlier.
pub data Stroke { start: Int, end: Int }

pub fn Stroke.first(self) -> Int { min(@start, @end) }
pub fn Stroke.last(self) -> Int { max(@start, @end) }
pub fn Stroke.has(self, at: Int) -> Bool { @first() <= at <= @last() }

// `on.pick` hears a click, a tap or Enter on one word, and `on.stroke` a drag over several. A
// finger never drags, so that it can scroll.
pub helper sweep(on.pick: Int, on.stroke: Stroke) {
  var pressed: Int? = none

  // The word that the pointer or the focus last came to.
  pub var reached = 0

  pub live stroke: Stroke? = if @pressed is some(start) and start != @reached {
    Stroke { start, end: @reached }
  } else {
    none
  }

  pub fn reach(at: Int) { @reached = at }
  pub fn cancel() { @pressed = none }

  pub fn pick(at: Int) {
    @reached = at
    on.pick(at)
  }

  pub fn press(at: Int, pointer: PointerEvent) {
    if pointer.button == 0 and not pointer.touch { (@pressed, @reached) = (at, at) }
  }

  task finish {
    run while @pressed is not none

    await Window.wait_for(["pointerup"])
    finished = @stroke
    cancel()
    if finished is some(drawn) { _ = on.stroke(drawn) }
  }

  task abandon {
    run while @pressed is not none

    await Window.wait_for(["pointercancel", "blur"])
    cancel()
  }
}

// Tab stops only at a word that `is_first`, and the arrow keys reach the others.
pub view Pickable(sweep: sweep, at: Int, is_first: Bool, children: view(), ...span) {
  <span
    role="button"
    tabindex={if is_first { 0 } else { -1 }}
    on.pointerdown={sweep.press(at, event)}
    on.pointerenter={sweep.reach(at)}
    on.focus={sweep.reach(at)}
    on.click={sweep.pick(at)}
    on.keydown.enter.prevent={sweep.pick(at)}
    on.keydown.space.prevent={sweep.pick(at)}
    on.keydown.escape={sweep.cancel()}
    ...
  >
    children()
  </span>
}

// Up and Down move by about a line.
table words_moved_by(key: Str) -> Int? {
  "ArrowLeft"  => -1
  "ArrowRight" => 1
  "ArrowUp"    => -10
  "ArrowDown"  => 10
  else         => none
}

// Has an arrow key move the focus among the elements that match `selector`.
pub fn move_focus(key: KeyEvent, selector: Str) {
  distance = words_moved_by(key.key) else return
  elements = Window.find(selector, "")
  focused = elements.find_where(((_, has_focus)) => has_focus) else return
  key.prevent_default()
  Window.focus_match(selector, (focused + distance).clamp(0, elements.size - 1))
}
