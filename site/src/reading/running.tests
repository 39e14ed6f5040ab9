import ./breaks
import ./reading { Choices }

// In these texts, "|" is a page break and "/" a line break.
fn skipped(text: Str) -> Text {
  leaves = breaks.split(text.replace("|", "\u{c}").replace("/", "\n"), :careful)
  running = running_lines(leaves, numbering.page_numbers(leaves, Choices()))
  lines = leaves.flat_map(leaf => leaf.lines.filter(line => running.has(line.number)))
  lines.map(line => line.text).join("/")
}

test skipped {
  "The Title/one/41|42 THE FENS/two|Drainage 43/three" => "41/42 THE FENS/Drainage 43"
  "Fen Review/Volume 3/one|Fen Review/Volume 3/two"    => "Fen Review/Volume 3/Fen Review/Volume 3"
  "[p. 9]/one/9"                                       => "9"
  "one/© the Fen Press.|two/© the Fen Press.|three/© the Fen Press." => "© the Fen Press./© the Fen Press./© the Fen Press."
}

test "the author's own lines are left alone" {
  expect skipped("they would/not.|and could/not.") == ""
  expect skipped("never|never|never") == ""
  expect skipped("one/Nevermore.|two/Nevermore.|three/Nevermore.") == ""
  expect skipped("in the year/1790|or else in/1811") == ""
  expect skipped("one/A Refrain/two/three/four|five/A Refrain/six/seven/eight") == ""
}
