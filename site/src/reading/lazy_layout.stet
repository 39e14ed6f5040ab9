// A long reading is slow to lay out, and most changes to it can do without that.
import ./layout { Layout }
import ./reading { Choices }

// A reading's text under one set of choices. It's laid out when that's first asked for.
pub type LazyLayout { pub readonly text: Str, pub readonly choices: Choices, made: Layout? = none }

pub fn LazyLayout.new(text: Str, take choices: Choices) -> LazyLayout {
  LazyLayout { text, choices }
}

pub fn LazyLayout.get(edit self) -> edit Layout {
  if @made is none { @made = Layout(@text, @choices) }
  @made else panic("it has just been made")
}
