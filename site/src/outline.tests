import ./reading/editions { Cutting }
import ./reading/reading { Choices, Reading }
import ./reading/selection

// Whatever the page reads as more than a word, and what it could be mistaken for. "#" is any text.
const scraps: List<Text> = "[p. 41]|[p. 42]|[Page break]|---|-|--|==|[|]|\u{c}|\n|\n\n| |fen|Not|un-|41|1|1 See|.|.1|¹|—|“|不|\u{ad}|\u{200b}|\u{85}|_|#".split(
  '|'
)
  .list()
  .map(scrap => "{scrap}")

// A break has to touch a mark for the two to be confused, and picks of scraps seldom do that.
const joints: List<Text> = ["", "-", "-[p. 41]-", "[p. 42]", "\n"]

type Picks = List<(u8, u8)> where it.size <= 24
data Said { place: u8, is_so: Bool }

test "any text can be laid out, corrected and quoted, and leaves her other quotations alone" (
  picks: Picks,
  any_text: Text,
  cutting: Cutting,
  skips: List<Said>,
  starts: List<(u8, u8)>,
  ends: (u8, u8),
) {
  text = picks
    .map(((scrap, joint)) => scraps[Int(scrap) % scraps.size] + joints[Int(joint) % joints.size])
    .join("")
    .replace("#", any_text)
  var choices = Choices { ..Choices.newest(), cutting }
  for said in skips { choices.skipped_lines[Int(said.place) % 8] = said.is_so }
  for (page, line) in starts { choices.note_starts[Int(page) % 4] = :line(Int(line) % 8) }

  var notebook = Notebook(), layouts = Map<Text, Layout>()
  picked = [Int(ends.0) % 30, Int(ends.1) % 30].sorted()
  for (id, pasted, chosen, first, last) in [
    ("sound", "[p. 3]\nEels swim.", Choices.newest(), 1, 2),
    ("odd", text, choices, picked[0], picked[1]),
  ] {
    notebook.readings.push(Reading { id, author: "Reed", title: "", choices: chosen })
    layouts[id] = Layout(pasted, chosen)
    clip = selection.clip_of(layouts[id], first, last) catch _ { none }
    notebook.quotes.push(Quote { id, reading_id: id, clip: clip else continue })
  }

  entries = sections_of(notebook, layouts)[0].entries
  expect entries[0].cited() == "“Eels swim.” (Reed, n.d., p. 3)"
  expect entries.size == notebook.quotes.size and entries.all(entry => entry.cited() is not none)
}
